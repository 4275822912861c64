// The time since the machine started. Unlike the monotonic clock it runs on while the machine is
// asleep, so a confirmation ages then too.
import unix

// Waits don't count that sleep, so none may be longer than this.
pub const tick = 50ms

pub fn now() -> Duration { 1us * (Process.read_clock(:since_boot) / 1000) }
