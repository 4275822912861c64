// A process that looks for stopped parts of the script, and sends the wrapper a line for each look.
// Searching /proc can be slow, or hang or fail, so neither the wrapper nor the watchdog does this.
import error
import exec
import tasks
import ./lines { Inbox, new_pipe }
import ./processes { Pid }
import ./stoppage { Finding, Stoppage }
import ./stops { Stop }

// From the end of one look to the start of the next, so no shorter stop is found by both.
const rest = 500ms

// Dropping this kills the process.
type Helper { _child: exec.Child, findings: Inbox }

// It serves from a launch or a restart until the next pause.
pub type Lookout {
  helper: Helper? = none,
  last_tried: Duration? = none,
  pub readonly unweighed: List<Finding> = [],
  pub readonly stoppage: Stoppage = :clear,
}

pub fn Lookout.new() -> Lookout { Lookout {} }

pub spec fn Lookout.is_off_duty(self) -> Bool {
  @helper is none and @unweighed.is_empty() and @stoppage is :clear
}

// A helper that has died, or can't be started, is tried again. It's no reason to end the run.
pub fn Lookout.keep_looking(edit self, keeper: Pid, now: Duration) {
  claim succeeds

  if @helper is not none or (@last_tried is some(at) and now - at < rest) { return }
  @last_tried = now
  @helper = start_helper(keeper)
}

fn start_helper(keeper: Pid) -> Helper? {
  (findings, their_findings) = new_pipe() catch _ { return none }
  options = exec.Start {
    output: :conn(their_findings.id()),
    input_permit: exec.any_input(),
    group: :new_session,
  }

  :started(child) = exec.start("/proc/self/exe lookout {keeper}", options) else return none
  Helper { _child: child, findings: Inbox.new(findings) }
}

pub fn Lookout.receive(edit self) {
  edit helper = @helper else return
  for line in helper.findings.receive() {
    if line is :whole(name) and Finding.from_name(name.utf8_lossy()) is some(finding) {
      @unweighed.push(finding)
    }
  }

  if helper.findings.is_closed { @helper = none }
}

// Takes account of the findings that have been received, and returns whether a stoppage has begun.
pub fn Lookout.weigh(edit self) -> Bool {
  claim if old @stoppage is :clear { result == (old @unweighed).has(:lasting_stop) }
  claim if old @stoppage is :clear and @stoppage is not :clear { result }

  // One stoppage draws one warning.
  claim if old @stoppage is not :clear and not (old @unweighed).has(:all_moved) {
    @stoppage is not :clear and not result
  }

  var has_begun = false
  for finding in @unweighed {
    was_clear = @stoppage is :clear
    @stoppage = stoppage.after(@stoppage, finding)
    if was_clear and @stoppage is not :clear { has_begun = true }
  }

  @unweighed.clear()
  has_begun
}

// The helper's own loop, which lasts until the wrapper kills it or has gone.
pub fn look_out(keeper: Pid) {
  claim never uses ProcessControl
  claim never uses Exec except [Exec.standard_stream]

  :ok(findings) =
    Exec.standard_stream(:output) else fail error.other("the lookout can't send its findings")

  var earlier = Set<Stop>()
  while tasks.sleep(rest) is :woke {
    found = stops.find_below(keeper) catch _ { continue }  // The next look may do better.
    latest = Set.of(found)
    if Net.write(findings, "{stoppage.compare(earlier, latest).name}\n") is not :sent { return }
    earlier = latest
  }
}
