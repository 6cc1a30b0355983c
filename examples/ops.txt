job backup   every 1d    from 2h   for 45m
job compact  every 6h    from 3h   for 1h
job sync     every 15m   from 0    for 90
job report   every 7d    from 26h  for 20m
job rotate   every 1d    from 0    for 1
job renew    every 1d1s  from 1    for 1

group disk: backup compact
group database: backup sync report
group keys: rotate renew
