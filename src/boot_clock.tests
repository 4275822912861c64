import clock { FakeClock }
import tasks
import unix { FakeProcess }

with Clock = FakeClock.new(), Process = FakeProcess.new()

test "setting the date doesn't move the clock" {
  before = now()
  Clock.jump_after(1s, each(-1h, 1h))
  _ = tasks.sleep(5s)
  expect now() - before == 5s
}

test "the clock runs on while the machine is asleep" {
  before = now()
  Process.time_asleep += 1h
  expect now() - before == 1h
}
