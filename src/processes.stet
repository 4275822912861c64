// Finds processes in /proc, and signals or kills those that it has found.
import error
import io
import unix

pub type Pid = Int where it > 1

pub type State = active | stopped | zombie | other

pub table state_of(letter: u8) -> State {
  'R' or 'S' => :active
  'T' or 't' => :stopped
  'Z'        => :zombie
  else       => :other
}

// With its start time, a pid can't be taken for a later process's.
pub data Entry {
  pid: Pid,
  parent: Int,
  start_time: Int,
  state: State = :active,
  group: Int = 0,
  session: Int = 0,
  has_terminal: Bool = false,
  // The page faults of the children that it has reaped.
  child_faults: Int = 0,
  // /proc doesn't list a process's later threads, but they can be looked up.
  is_thread: Bool = false,
}

// Reads /proc/PID/stat. The name in its parentheses may have spaces and parentheses of its own.
fn parse_stat(pid: Pid, stat: [u8]) -> Entry? {
  fields = (try stat.cut_last(')').1).words().list()
  Entry {
    pid,
    parent: try (try fields.get(1)).to_int(),
    start_time: try (try fields.get(19)).to_int(),
    state: state_of(try (try fields.get(0)).first()),
    group: try (try fields.get(2)).to_int(),
    session: try (try fields.get(3)).to_int(),
    has_terminal: (try (try fields.get(4)).to_int()) != 0,
    child_faults: try (try fields.get(8)).to_int(),
    is_thread: fields.get(35)?.to_int() == -1,
  }
}

// Whether a read failed because its process has gone, or the system hides it.
pub fn is_out_of_sight(path: Path, failure: io.Error) -> Bool {
  failure.reason is :missing | :denied or not io.exists(path)
}

pub fn read_file(path: Path) -> List<u8>? {
  io.read(path) catch e {
    if is_out_of_sight(path, e) { return none }
    fail e
  }
}

pub fn look_up(pid: Pid) -> Entry? {
  path: Path = "/proc/{pid}/stat"
  stat = try read_file(path)
  parse_stat(pid, stat) else fail error.other("can't understand {path.display()}")
}

pub fn parent_of(pid: Pid) -> Pid? { Pid.of((try look_up(pid)).parent) }

// This grows whenever the process reaps a child, since none gets by without a page fault.
pub fn reaped_by(pid: Pid) -> Int? { look_up(pid)?.child_faults }

// The last pid that the system gave out, or 0 if it doesn't say.
pub fn newest_pid() -> Int {
  load = read_file("/proc/loadavg") else return 0
  load.words().last()?.to_int() else 0
}

// Each parent comes before its children.
fn descendants(root: Int, all: [Entry]) -> List<Entry> {
  var children = all.group_by(entry => entry.parent)
  var found = children.swap_remove(root) else [], visited = 0
  while visited < found.size {
    found += children.swap_remove(found[visited].pid) else []
    visited += 1
  }

  found
}

fn list_all() -> List<Entry> {
  var all = List<Entry>()
  for name in io.list_names("/proc") {
    pid = Pid.of(name.to_int() else continue) else continue
    if look_up(pid) is some(entry) { all.push(entry) }
  }

  all
}

pub fn list_below(root: Pid) -> List<Entry> { descendants(root, list_all()) }

// The other processes that this one's parent has started since this one. Start times may tie.
pub fn younger_siblings() -> List<Pid> {
  (all, own_pid) = (list_all(), Process.pid())
  own = all.first_where(entry => entry.pid == own_pid)
    else fail error.other("/proc hides this process")
  siblings = all.filter(entry => entry.parent == own.parent and entry.pid != own.pid)
  siblings.filter(entry => entry.start_time >= own.start_time).map(entry => entry.pid)
}

// Reads a line of /proc/PID/status. The process's name is on the first, with any newline escaped.
pub fn field_of(status: [u8], name: Str) -> [u8]? {
  (try status.cut_bytes("\n{name}:").1).words().first()
}

// Each signal so far has reached its process, unless that had already ended.
pub spec fn no_signal_was_refused() -> Bool {
  every ProcessControl.signal_exact(_, _, _) returned sent { sent is :done | :failed(:missing) }
}

pub fn send(entry: Entry, signal: unix.SignalKind) {
  claim ProcessControl.signal_exact(entry.pid, entry.start_time, signal) called
  claim succeeds == no_signal_was_refused()

  sent = ProcessControl.signal_exact(entry.pid, entry.start_time, signal)
  if sent is :failed(reason) and reason is not :missing {
    fail error.other("can't signal the script's process {entry.pid}: {reason}")
  }
}

// `spared` is the keeper's own child, at whose death it would kill the rest from the top down.
pub fn kill_below(keeper: Pid, spared: Int) {
  kill_each(killing_order(keeper, list_below(keeper)).filter(entry => entry.pid != spared))
}

// Kills these children of this process, and all that's below them.
pub fn kill_families(children: [Int]) {
  own_pid = Process.pid()
  all = list_all().filter(entry => entry.parent != own_pid or children.has(entry.pid))
  kill_each(killing_order(own_pid, descendants(own_pid, all)))
}

// One that hasn't been stopped is left to the caller, since its parent would see it die and move
// on. The caller also finds out whether any has survived.
fn kill_each(doomed: [Entry]) {
  for entry in doomed {
    if entry.state is not :active {
      send(entry, :kill) catch _ {}
    }
  }
}

// Linux sends SIGHUP and SIGCONT to a stopped group that loses its last anchor, which is a member
// whose parent is in another group of its session. It does the same to a session's leader when its
// terminal is closed. In this order, each process comes before any whose death could wake it.
fn killing_order(root: Int, found: [Entry]) -> List<Entry> {
  by_pid = Map.of(found, entry => (Int(entry.pid), entry))
  var anchors = Map<Int, Int>()
  for entry in found {
    parent = by_pid.get(entry.parent) else continue
    if parent.session == entry.session and parent.group != entry.group {
      anchors[entry.group] = entry.pid
    }
  }

  // Children come before parents, and an orphan counts as a child of its group's anchor.
  family = descendants(root, found.map(entry => {
    if by_pid.get(entry.parent)?.session == entry.session { return entry }
    Entry { ..entry, parent: anchors.get(entry.group) else entry.parent }
  }))

  // Anyone may be holding a terminal open, so what's on one comes first, the newest before the
  // rest.
  var terminal_since = Map<Int, Int>()
  for entry in family {
    own = if by_pid.get(entry.session) is some(leader) and leader.has_terminal {
      leader.start_time
    } else {
      0
    }

    terminal_since[entry.pid] = max(own, terminal_since.get(entry.parent) else 0)
  }

  family.sorted_by(entry => terminal_since[entry.pid]).reversed()
}
