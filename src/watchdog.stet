// A second process that stops the script if the wrapper can't, because it has been stopped itself
// or is stuck on a disk. The wrapper sends it a line for each new deadline, and an
// empty one while the script is paused. It sends back a line whenever it has had to act.
import error
import exec
import io
import net
import tasks
import ./boot_clock
import ./lines { Inbox, Splitter }
import ./processes { Pid }
import ./script { new_pipe }

// How long the wrapper has to deal with a deadline itself.
const margin = 500ms

pub type Watchdog {
  // Dropping this kills the process.
  _child: exec.Child,
  deadlines: net.Conn,
  alarms: Inbox,
  // The last one that it was sent.
  pub readonly deadline: Duration? = none,
}

pub fn Watchdog.start(keeper: Pid) -> Watchdog {
  (their_deadlines, deadlines) = new_pipe()
  (alarms, their_alarms) = new_pipe()
  options = exec.Start {
    input: :conn(their_deadlines.id()),
    output: :conn(their_alarms.id()),
    error: :inherit,
    input_permit: exec.any_input(),
    group: :new_session,  // What stops the wrapper's job mustn't stop this too.
  }

  :started(child) = exec.start("/proc/self/exe watchdog {keeper}", options)
    else fail error.other("the watchdog can't be started")

  Watchdog { _child: child, deadlines, alarms: Inbox.new(alarms) }
}

pub fn Watchdog.set_deadline(edit self, deadline: Duration?) {
  claim if succeeds { @deadline == deadline }
  claim if @deadline != old @deadline { Net.write_some returned :sent(_) }

  if deadline == @deadline { return }
  line = if deadline is some(at) { "{at.micros()}\n" } else { "\n" }
  if Net.write_some(@deadlines, line) != :sent(line.size) {
    fail error.other("the watchdog isn't listening")
  }

  @deadline = deadline
}

// Returns whether it has stopped the script since the last call.
pub fn Watchdog.has_acted(edit self) -> Bool {
  has_acted = not @alarms.receive().is_empty()
  if @alarms.is_closed { fail error.other("the watchdog has ended") }
  has_acted
}

// The watchdog's own loop, which lasts until the wrapper has gone.
pub fn watch(keeper: Pid) {
  claim never uses Clock.now

  // It never says that it has stopped the script unless it has.
  claim before io.write_stdout(_) { last processes.stop_below(keeper) returned _ }

  var splitter = Splitter.new(), deadline: Duration? = none
  loop {
    match tasks.limit_waits(boot_clock.tick, () => Stdin.read(4096)) {
      :ok(bytes) => for line in splitter.add(bytes) {
        deadline = if line is :whole(digits) and digits.to_int() is some(micros) {
          1us * micros
        } else {
          none
        }
      }
      :timed_out | :canceled => if deadline is some(at) and boot_clock.now() >= at + margin {
        processes.stop_below(keeper)
        io.write_stdout("stopped\n")
        deadline = none
      }
      :closed => return
      :failed(_) | :malformed => fail error.other("the watchdog can't read its deadlines")
    }
  }
}
