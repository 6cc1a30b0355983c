job backup   every 1d   from 2h    for 45m
job compact  every 6h   from 3h    for 1h
job sync     every 15m  from 0     for 1m30s
job report   every 7d   from 1d2h  for 20m

pool db holds 10: backup 6, sync, report 4, compact 9
group disk: backup compact
pool net holds 3: backup 2, compact 2, sync
