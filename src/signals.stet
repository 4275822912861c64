// The signals that end a run.
import io
import unix { SignalKind }
import ./processes { field_of }

const requests_to_stop: List<SignalKind> = [:int, :term, :hup, :quit]

// Those that can be caught, and would otherwise end this process. A request to stop is always
// heeded, but any other is left alone if the process was started with it ignored.
pub fn deadly() -> List<SignalKind> {
  ignored = own_ignored_signals()
  SignalKind.all.filter(signal => {
    is_harmless = signal is :chld | :cont | :winch | :tstp or ignored.has(signal)
    requests_to_stop.has(signal) or (signal.can_be_received and not is_harmless)
  })
}

// The signals that this process is known to ignore.
fn own_ignored_signals() -> List<unix.SignalKind> {
  status = io.read("/proc/self/status") catch _ { return [] }
  mask = field_of(status, "SigIgn") else return []
  unix.SignalKind.all.filter(signal => has_bit(mask, signal.number - 1))
}

fn has_bit(hex: [u8], bit: Int) -> Bool {
  hex.get(hex.size - 1 - bit / 4)?.to_digit(16) is some(digit) and ((digit >> (bit % 4)) & 1) == 1
}
