// The time since the machine started. It doesn't jump when the date is set, and unlike the
// monotonic clock it runs on while the machine is asleep, so a confirmation ages then too.
import unix

// Waits don't count that sleep, so none may be longer than this.
pub const tick = 50ms

pub fn now() -> Duration {
  claim last Process.read_clock(:since_boot) returned nanos and result.micros() == nanos / 1000

  1us * (Process.read_clock(:since_boot) / 1000)
}
