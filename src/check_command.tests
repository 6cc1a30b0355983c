import clock { FakeClock }
import ./model
import ./schedule { Group }
import ./timing { Timing }

test "a slow search says once how far it's clear" with Clock = FakeClock { step: 2000 } {
  jobs: List<Timing> = [model.job(86_400, 0, 1), model.job(86_401, 1, 1)]
  limit = each(
    Limit.group(Group { names: ["rotate", "renew"], jobs }),
    Limit.pool(model.pool_of(1, jobs.map(job => (job, 1)))),
  )
  Stderr.write.answer_next(:done)
  expect search("keys", limit, none) is :conflict_at(_)
  expect Stderr.write.calls.size == 1

  note = Stderr.write.calls[0].args.bytes.utf8_lossy()
  time = note.words().get(10) else panic("the note has no time")
  expect note
    == "collide: still searching keys, which is clear for the first {time}"
      + " (--within sets where to stop)\n"
  expect 0 < seconds.parse(time) <= 86_400 * 86_400
}
