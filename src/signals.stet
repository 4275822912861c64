// The signals that end a run.
import unix { SignalKind }
import ./processes

const requests_to_stop: List<SignalKind> = [:int, :term, :hup, :quit]

// Those that can be caught, and would otherwise end this process. A request to stop is always
// heeded, but any other is left alone if the process was started with it ignored.
pub fn deadly() -> List<SignalKind> {
  ignored = processes.own_ignored_signals()
  SignalKind.all.filter(signal => {
    is_harmless = signal is :chld | :cont | :winch | :tstp or ignored.has(signal)
    requests_to_stop.has(signal) or (signal.can_be_received and not is_harmless)
  })
}
