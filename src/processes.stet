// Finds processes in /proc, and signals those that it has found.
import error
import exec
import io
import unix

pub type Pid = Int where it > 1

// One that's blocked is inside the system, as in a fork or on a disk, where a stop has to wait.
pub type State = active | stopped | zombie | blocked

pub table state_of(letter: u8) -> State {
  'R' or 'S' => :active
  'T' or 't' => :stopped
  'Z'        => :zombie
  else       => :blocked
}

// With its start time, a pid can't be taken for a later process's.
pub data Entry {
  pid: Pid,
  parent: Int,
  start_time: Int,
  state: State = :active,
  group: Int = 0,
  session: Int = 0,
  has_terminal: Bool = false,
  // The page faults of the children that it has reaped.
  child_faults: Int = 0,
  // /proc doesn't list a process's later threads, but they can be looked up.
  is_thread: Bool = false,
}

// Reads /proc/PID/stat. The name in its parentheses may have spaces and parentheses of its own.
fn parse_stat(pid: Pid, stat: [u8]) -> Entry? {
  fields = (try stat.cut_last(')').1).words().list()
  Entry {
    pid,
    parent: try (try fields.get(1)).to_int(),
    start_time: try (try fields.get(19)).to_int(),
    state: state_of(try (try fields.get(0)).first()),
    group: try (try fields.get(2)).to_int(),
    session: try (try fields.get(3)).to_int(),
    has_terminal: (try (try fields.get(4)).to_int()) != 0,
    child_faults: try (try fields.get(8)).to_int(),
    is_thread: fields.get(35)?.to_int() == -1,
  }
}

// Whether a read failed because its process has gone, or the system hides it.
pub fn is_out_of_sight(path: Path, failure: io.Error) -> Bool {
  failure.reason is :missing | :denied or not io.exists(path)
}

pub fn read_file(path: Path) -> List<u8>? {
  io.read(path) catch e {
    if is_out_of_sight(path, e) { return none }
    fail e
  }
}

pub fn look_up(pid: Pid) -> Entry? {
  path: Path = "/proc/{pid}/stat"
  stat = try read_file(path)
  parse_stat(pid, stat) else fail error.other("can't understand {path.display()}")
}

fn parent_of(pid: Pid) -> Pid? { Pid.of((try look_up(pid)).parent) }

// A child's parent is its keeper. It's none if the child has already ended.
pub fn find_keeper(child: exec.Child) -> Pid? {
  pid = try Pid.of(Exec.pid(child))
  keeper = parent_of(pid)
  if keeper is none and Process.is_alive(pid) {
    fail error.other("/proc hides the script's process, so it couldn't be paused")
  }

  keeper
}

// This grows whenever the process reaps a child, since none gets by without a page fault.
pub fn reaped_by(pid: Pid) -> Int? { look_up(pid)?.child_faults }

// The last pid that the system gave out, or 0 if it doesn't say.
pub fn newest_pid() -> Int {
  load = read_file("/proc/loadavg") else return 0
  load.words().last()?.to_int() else 0
}

// Each parent comes before its children.
pub fn descendants(root: Int, all: [Entry]) -> List<Entry> {
  var children = all.group_by(entry => entry.parent)
  var found = children.swap_remove(root) else [], visited = 0
  while visited < found.size {
    found += children.swap_remove(found[visited].pid) else []
    visited += 1
  }

  found
}

pub fn list_all() -> List<Entry> {
  var all = List<Entry>()
  for name in io.list_names("/proc") {
    pid = Pid.of(name.to_int() else continue) else continue
    if look_up(pid) is some(entry) { all.push(entry) }
  }

  all
}

pub fn list_below(root: Pid) -> List<Entry> { descendants(root, list_all()) }

// The other processes that this one's parent has started since this one. Start times may tie.
pub fn younger_siblings() -> List<Pid> {
  (all, own_pid) = (list_all(), Process.pid())
  own = all.first_where(entry => entry.pid == own_pid)
    else fail error.other("/proc hides this process")
  siblings = all.filter(entry => entry.parent == own.parent and entry.pid != own.pid)
  siblings.filter(entry => entry.start_time >= own.start_time).map(entry => entry.pid)
}

// Reads a line of /proc/PID/status. The process's name is on the first, with any newline escaped.
pub fn field_of(status: [u8], name: Str) -> [u8]? {
  (try status.cut_bytes("\n{name}:").1).words().first()
}

// Each signal so far has reached its process, unless that had already ended.
pub spec fn no_signal_was_refused() -> Bool {
  every ProcessControl.signal_exact(_, _, _) returned sent { sent is :done | :failed(:missing) }
}

pub fn send(entry: Entry, signal: unix.SignalKind) {
  claim ProcessControl.signal_exact(entry.pid, entry.start_time, signal) called
  claim succeeds == no_signal_was_refused()

  sent = ProcessControl.signal_exact(entry.pid, entry.start_time, signal)
  if sent is :failed(reason) and reason is not :missing {
    fail error.other("can't signal the script's process {entry.pid}: {reason}")
  }
}
