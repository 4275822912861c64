// A second process that stops the script if the wrapper can't, because it has been stopped itself
// or is stuck on a disk. The wrapper sends it a line for each new deadline, which is when the
// script next has to be stopped. Once that has passed, it keeps stopping the script until it gets
// another. Each stop raises an alarm, so one that cuts across a restart is a lapse, and not a hang.
// While make-ready runs, a second watchdog does the same for that.
import error
import exec
import net
import tasks
import ./boot_clock
import ./lines { Splitter, new_pipe }
import ./pausing { stop_again_every }
import ./processes { Pid }

// How long the wrapper has to deal with a deadline itself.
const margin = 500ms

pub type Watchdog {
  // Dropping this kills the process.
  _child: exec.Child,
  deadlines: net.Conn,
  alarms: net.Conn,
  // The last one that it was sent.
  pub readonly deadline: Duration? = none,
}

pub fn Watchdog.start() -> Watchdog {
  (their_deadlines, deadlines) = new_pipe()
  (alarms, their_alarms) = new_pipe()
  options = exec.Start {
    input: :conn(their_deadlines.id()),
    output: :conn(their_alarms.id()),
    error: :inherit,
    input_permit: exec.any_input(),
    group: :new_session,  // What stops the wrapper's job mustn't stop this too.
  }

  :started(child) = exec.start("/proc/self/exe watchdog", options)
    else fail error.other("the watchdog can't be started")

  Watchdog { _child: child, deadlines, alarms }
}

pub fn Watchdog.set_deadline(edit self, deadline: Duration?) {
  claim if succeeds { @deadline == deadline }
  claim if @deadline != old @deadline { Net.write_some returned :sent(_) }

  if deadline == @deadline { return }
  @send(if deadline is some(at) { "{at.micros()}\n" } else { "\n" })
  @deadline = deadline
}

pub fn Watchdog.set_keeper(self, keeper: Pid) { @send("keeper {keeper}\n") }

fn Watchdog.send(self, line: Str) {
  if Net.write_some(@deadlines, line) != :sent(line.size) {
    fail error.other("the watchdog isn't listening")
  }
}

// Returns whether it has stopped the script since the last call. All its alarms are read, so that
// none is left over to undo a restart.
pub fn Watchdog.has_acted(self) -> Bool {
  var alarms = List<u8>()
  loop {
    :ok(count) =
      Net.read_some(@alarms, edit alarms, 4096) else fail error.other("the watchdog has ended")

    if count == 0 { return not alarms.is_empty() }
  }
}

// The watchdog's own loop, which lasts until the wrapper has gone.
pub fn watch() {
  claim never uses Clock.now
  claim never uses Net.write except [step_in]

  :ok(alarms) =
    Exec.standard_stream(:output) else fail error.other("the watchdog can't send its alarms")

  var splitter = Splitter.new(), acts_at: Duration? = none, keeper: Pid? = none
  loop {
    match tasks.limit_waits(boot_clock.tick, () => Stdin.read(4096)) {
      :ok(bytes) => for line in splitter.add(bytes) {
        if line is :whole(words) and words.strip_prefix("keeper ")?.to_int() is some(pid) {
          keeper = Pid.of(pid)
        } else if line is :whole(digits) and digits.to_int() is some(micros) {
          acts_at = 1us * micros + margin
        } else {
          acts_at = none
        }
      }
      :timed_out | :canceled => if acts_at is some(at) and boot_clock.now() >= at {
        // A wrapper that got stuck during the launch hasn't named the keeper, but has started
        // nothing else since this process.
        keepers: List<Pid> = if keeper is some(named) {
          [named]
        } else {
          processes.younger_siblings()
        }

        for root in keepers { step_in(root, alarms) }
        acts_at = boot_clock.now() + stop_again_every
      }
      :closed => return
      :failed(_) | :malformed => fail error.other("the watchdog can't read its deadlines")
    }
  }
}

fn step_in(keeper: Pid, alarms: net.ConnId) {
  // It never says that it has stopped the script unless it has.
  claim before Net.write_some(_, _) { last pausing.stop_below(keeper) returned _ }

  pausing.stop_below(keeper)
  _ = Net.write_some(alarms, "!")  // If the pipe is full, there are alarms enough.
}
