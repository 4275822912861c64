// Stops, continues, kills and looks at every process below a given one. The script's group isn't
// enough, since common tools such as timeout(1) and setsid(1) leave it.
import error
import io
import tasks
import unix
import ./boot_clock

pub type Pid = Int where it > 1

// The longest that a pause waits, in all, for processes to stop. After that, halting comes first.
const patience = 500ms

// How many more looks it then takes before it fails. A time limit would fail on a slow machine.
const max_late_looks = 10

pub type State = active | stopped | zombie | other

pub table state_of(letter: u8) -> State {
  'R' or 'S' => :active
  'T' or 't' => :stopped
  'Z'        => :zombie
  else       => :other
}

// With its start time, a pid can't be taken for a later process's.
pub data Entry {
  pid: Pid,
  parent: Int,
  start_time: Int,
  state: State = :active,
  group: Int = 0,
  session: Int = 0,
  has_terminal: Bool = false,
  // The page faults of the children that it has reaped.
  child_faults: Int = 0,
  // /proc doesn't list a process's later threads, but they can be looked up.
  is_thread: Bool = false,
}

// Reads /proc/PID/stat. The name in its parentheses may have spaces and parentheses of its own.
fn parse_stat(pid: Pid, stat: [u8]) -> Entry? {
  fields = (try stat.cut_last(')').1).words().list()
  Entry {
    pid,
    parent: try (try fields.get(1)).to_int(),
    start_time: try (try fields.get(19)).to_int(),
    state: state_of(try (try fields.get(0)).first()),
    group: try (try fields.get(2)).to_int(),
    session: try (try fields.get(3)).to_int(),
    has_terminal: (try (try fields.get(4)).to_int()) != 0,
    child_faults: try (try fields.get(8)).to_int(),
    is_thread: fields.get(35)?.to_int() == -1,
  }
}

// Whether a read failed because its process has gone, or the system hides it.
pub fn is_out_of_sight(path: Path, failure: io.Error) -> Bool {
  failure.reason is :missing | :denied or not io.exists(path)
}

pub fn read_file(path: Path) -> List<u8>? {
  io.read(path) catch e {
    if is_out_of_sight(path, e) { return none }
    fail e
  }
}

fn look_up(pid: Pid) -> Entry? {
  path: Path = "/proc/{pid}/stat"
  stat = try read_file(path)
  parse_stat(pid, stat) else fail error.other("can't understand {path.display()}")
}

pub fn parent_of(pid: Pid) -> Pid? { Pid.of((try look_up(pid)).parent) }

// This grows whenever the process reaps a child, since none gets by without a page fault.
fn reaped_by(pid: Pid) -> Int? { look_up(pid)?.child_faults }

// The last pid that the system gave out, or 0 if it doesn't say.
fn newest_pid() -> Int {
  load = read_file("/proc/loadavg") else return 0
  load.words().last()?.to_int() else 0
}

// Each parent comes before its children.
fn descendants(root: Int, all: [Entry]) -> List<Entry> {
  var children = all.group_by(entry => entry.parent)
  var found = children.swap_remove(root) else [], visited = 0
  while visited < found.size {
    found += children.swap_remove(found[visited].pid) else []
    visited += 1
  }

  found
}

fn list_all() -> List<Entry> {
  var all = List<Entry>()
  for name in io.list_names("/proc") {
    pid = Pid.of(name.to_int() else continue) else continue
    if look_up(pid) is some(entry) { all.push(entry) }
  }

  all
}

pub fn list_below(root: Pid) -> List<Entry> { descendants(root, list_all()) }

// The other processes that this one's parent has started since this one. Start times may tie.
pub fn younger_siblings() -> List<Pid> {
  (all, own_pid) = (list_all(), Process.pid())
  own = all.first_where(entry => entry.pid == own_pid)
    else fail error.other("/proc hides this process")
  siblings = all.filter(entry => entry.parent == own.parent and entry.pid != own.pid)
  siblings.filter(entry => entry.start_time >= own.start_time).map(entry => entry.pid)
}

// Reads a line of /proc/PID/status. The process's name is on the first, with any newline escaped.
pub fn field_of(status: [u8], name: Str) -> [u8]? {
  (try status.cut_bytes("\n{name}:").1).words().first()
}

// Each signal so far has reached its process, unless that had already ended.
pub spec fn no_signal_was_refused() -> Bool {
  every ProcessControl.signal_exact(_, _, _) returned sent { sent is :done | :failed(:missing) }
}

fn send(entry: Entry, signal: unix.SignalKind) {
  claim ProcessControl.signal_exact(entry.pid, entry.start_time, signal) called
  claim succeeds == no_signal_was_refused()

  sent = ProcessControl.signal_exact(entry.pid, entry.start_time, signal)
  if sent is :failed(reason) and reason is not :missing {
    fail error.other("can't signal the script's process {entry.pid}: {reason}")
  }
}

// Parents stop first and continue last, so that a shell never sees its job stopped and moves on.
// If one can't be stopped, the rest are before this fails, since the watchdog can do no more.
// One that's blocked in the system may be forking, or may stay blocked for good, as on a hung disk.
pub fn stop_below(root: Pid, awaits_blocked: Bool = false) {
  // It succeeds only if each process that it found at its last look has been stopped, or has ended.
  claim if succeeds {
    no_signal_was_refused() and last list_below(root) returned found and every entry in found {
      ProcessControl.signal_exact(entry.pid, entry.start_time, :stop) called
    }
  }

  // A process may start or continue another before its signal comes, so look until nothing changes.
  var signaled = Set<(Int, Int)>(), refusal: error.Error? = none
  var earlier = List<Entry>(), late_looks = 0
  deadline = boot_clock.now() + patience
  loop {
    invariant refusal is not none or no_signal_was_refused()

    is_late = boot_clock.now() >= deadline
    (known, reaped, newest) = (signaled.size, reaped_by(root), newest_pid())
    found = list_below(root)
    for at, entry in found {
      invariant refusal is not none or no_signal_was_refused()
      invariant every key in signaled { ProcessControl.signal_exact(key.0, key.1, :stop) called }
      invariant every done in found[..at] { signaled.has((done.pid, done.start_time)) }

      is_new = signaled.add((entry.pid, entry.start_time))
      if not is_new and entry.state is not :active { continue }
      wait_for_parent(entry, root, deadline)
      send(entry, :stop) catch e { refusal = e }
    }

    // One that ended before the look got to it may have started another, which the look missed.
    is_complete = signaled.size == known and reaped_by(root) == reaped

    // So may one that hadn't yet stopped when the look began, since a signal waits for a fork.
    unsettled: List<State> = if awaits_blocked { [:active, :other] } else { [:active] }
    is_still = found == earlier and not found.any(entry => unsettled.has(entry.state))
    if is_complete and (is_still or is_late or refusal is not none) { break }

    // One that can't be stopped might go on starting others forever.
    if refusal is not none and boot_clock.now() >= deadline { break }
    if is_late { late_looks += 1 }
    if late_looks == max_late_looks {
      fail error.other("the script starts processes faster than they can be paused")
    }

    stop_newcomers(root, found, newest, deadline) catch error.Error(e) { refusal = e }
    earlier = found
  }

  if refusal is some(failure) { fail failure }
}

// A step that keeps relaunching itself is quicker than a search. But pids are given out in order,
// so this follows it through those after `newest`. If it misses, the next look isn't complete.
fn stop_newcomers(root: Pid, found: [Entry], newest: Int, deadline: Duration) {
  claim if succeeds { no_signal_was_refused() }

  var family = Set.of([Int(root)] + found.map(entry => Int(entry.pid))), seen = newest
  until = boot_clock.now() + boot_clock.tick
  while boot_clock.now() < until {
    latest = newest_pid()
    if latest <= seen { return }
    for pid in seen + 1..=latest {
      entry = look_up(Pid.of(pid) else continue) else continue
      if entry.is_thread or not family.has(entry.parent) { continue }
      family.add(pid)
      wait_for_parent(entry, root, deadline)
      send(entry, :stop)
    }

    seen = latest
  }
}

// A signal only takes effect when its process next gets a CPU. A shell that's waiting for a job
// would first notice that the job had stopped.
fn wait_for_parent(child: Entry, root: Pid, deadline: Duration) {
  pid = Pid.of(child.parent) else return
  if pid == root { return }
  while look_up(pid) is some(entry) and entry.state is :active and boot_clock.now() < deadline {
    _ = tasks.sleep(200us)
  }
}

pub fn continue_below(root: Pid) {
  claim if succeeds { no_signal_was_refused() }

  for entry in list_below(root).reversed() { send(entry, :cont) }
}

// `spared` is the keeper's own child, at whose death it would kill the rest from the top down.
pub fn kill_below(keeper: Pid, spared: Int) {
  kill_each(killing_order(keeper, list_below(keeper)).filter(entry => entry.pid != spared))
}

// Kills these children of this process, and all that's below them.
pub fn kill_families(children: [Int]) {
  own_pid = Process.pid()
  all = list_all().filter(entry => entry.parent != own_pid or children.has(entry.pid))
  kill_each(killing_order(own_pid, descendants(own_pid, all)))
}

// One that hasn't been stopped is left to the caller, since its parent would see it die and move
// on. The caller also finds out whether any has survived.
fn kill_each(doomed: [Entry]) {
  for entry in doomed {
    if entry.state is not :active {
      send(entry, :kill) catch _ {}
    }
  }
}

// Linux sends SIGHUP and SIGCONT to a stopped group that loses its last anchor, which is a member
// whose parent is in another group of its session. It does the same to a session's leader when its
// terminal is closed. In this order, each process comes before any whose death could wake it.
fn killing_order(root: Int, found: [Entry]) -> List<Entry> {
  by_pid = Map.of(found, entry => (Int(entry.pid), entry))
  var anchors = Map<Int, Int>()
  for entry in found {
    parent = by_pid.get(entry.parent) else continue
    if parent.session == entry.session and parent.group != entry.group {
      anchors[entry.group] = entry.pid
    }
  }

  // Children come before parents, and an orphan counts as a child of its group's anchor.
  family = descendants(root, found.map(entry => {
    if by_pid.get(entry.parent)?.session == entry.session { return entry }
    Entry { ..entry, parent: anchors.get(entry.group) else entry.parent }
  }))

  // Anyone may be holding a terminal open, so what's on one comes first, the newest before the
  // rest.
  var terminal_since = Map<Int, Int>()
  for entry in family {
    own = if by_pid.get(entry.session) is some(leader) and leader.has_terminal {
      leader.start_time
    } else {
      0
    }

    terminal_since[entry.pid] = max(own, terminal_since.get(entry.parent) else 0)
  }

  family.sorted_by(entry => terminal_since[entry.pid]).reversed()
}
