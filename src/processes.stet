// Stops and continues every process below a given one. Signaling the script's group isn't enough,
// since common tools such as timeout(1) and setsid(1) leave it.
import error
import io
import unix

pub type Pid = Int where it > 1

// With its start time, a pid can't be taken for a later process's.
type Entry { pid: Pid, parent: Int, start_time: Int }

// Reads /proc/PID/stat. The name in its parentheses may have spaces and parentheses of its own.
fn parse_stat(pid: Pid, stat: [u8]) -> Entry? {
  fields = (try stat.cut_last(')').1).words().list()
  Entry {
    pid,
    parent: try (try fields.get(1)).to_int(),
    start_time: try (try fields.get(19)).to_int(),
  }
}

// Returns none if the process has gone, or the system hides it.
fn look_up(pid: Pid) -> Entry? {
  path: Path = "/proc/{pid}/stat"
  stat = io.read(path) catch e {
    if e.reason is :missing | :denied or not io.exists(path) { return none }
    fail e
  }

  parse_stat(pid, stat) else fail error.other("can't understand {path.display()}")
}

pub fn parent_of(pid: Pid) -> Pid? { Pid.of((try look_up(pid)).parent) }

// Each parent comes before its children.
fn descendants(root: Pid, all: [Entry]) -> List<Entry> {
  var children = all.group_by(entry => entry.parent)
  var found = children.swap_remove(root) else [], visited = 0
  while visited < found.size {
    found += children.swap_remove(found[visited].pid) else []
    visited += 1
  }

  found
}

fn list_below(root: Pid) -> List<Entry> {
  var all = List<Entry>()
  for name in io.list_names("/proc") {
    pid = Pid.of(name.to_int() else continue) else continue
    if look_up(pid) is some(entry) { all.push(entry) }
  }

  descendants(root, all)
}

fn send(entry: Entry, signal: unix.SignalKind) {
  sent = ProcessControl.signal_exact(entry.pid, entry.start_time, signal)
  if sent is :failed(reason) and reason is not :missing {
    fail error.other("can't signal the script's process {entry.pid}: {reason}")
  }
}

// Parents stop first and continue last, so that a shell never sees its job stopped and moves on.
pub fn stop_below(root: Pid) {
  // A process may start another before its signal comes, so look again until there are no more.
  var stopped = Set<(Int, Int)>()
  loop {
    known = stopped.size
    for entry in list_below(root) {
      if stopped.add((entry.pid, entry.start_time)) { send(entry, :stop) }
    }

    if stopped.size == known { return }
  }
}

pub fn continue_below(root: Pid) {
  for entry in list_below(root).reversed() { send(entry, :cont) }
}
