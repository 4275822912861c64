// The time since the machine started. It doesn't jump when the date is set, and unlike the
// monotonic clock it runs on while the machine is asleep, so a confirmation ages then too.
import exec
import tasks
import unix

// Waits don't count that sleep, so none may be longer than this.
pub const tick = 50ms

pub fn now() -> Duration {
  claim last Process.read_clock(:since_boot) returned nanos and result.micros() == nanos / 1000

  1us * (Process.read_clock(:since_boot) / 1000)
}

pub fn wait_for_any(targets: [exec.Awaited], limit: Duration) {
  if tasks.limit_waits(limit, () => Exec.wait_for_any(targets)) is :unknown {
    _ = tasks.sleep(limit)
  }
}
