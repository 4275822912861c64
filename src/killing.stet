// Kills the script or a command, with all that it has started, in an order that wakes none of them.
//
// When a keeper is killed, or gives up on a kill, the wrapper adopts what it leaves. So the wrapper
// can have three kinds of children that it didn't start itself:
// - A bystander is someone else's, since it was there before the script or the command began. The
//   tee in `2> >(tee log)` is one. It's left alone.
// - A survivor has outlived an earlier kill. A later one neither waits for it nor counts it.
// - A stray is any other. It's taken to come from what's being killed, and is killed too.
import exec
import tasks
import unix
import ./boot_clock
import ./pausing
import ./processes { Entry, Pid, descendants, find_keeper, list_all, list_below, send }

// How long processes get to die, once they've been killed.
const time_to_die = 2s

pub type Survivors {
  // Whether any kill has gone unfinished. The list can't tell that, since a survivor may still be
  // below its keeper, or may have ended since.
  pub readonly have_been_left: Bool = false,
  // What the wrapper had adopted by the latest such kill.
  adopted: List<Int> = [],
}

pub fn Survivors.new() -> Survivors { Survivors {} }

pub fn Survivors.note_unfinished_kill(edit self) {
  @have_been_left = true
  if Exec.adopted() is :ok(adopted) { @adopted = adopted }
}

// Returns whether all its processes were seen to end. There's no grace period, since a cleanup
// handler would run with nobody watching.
pub fn kill_tree(child: exec.Child, bystanders: [Int], survivors: Survivors) -> Bool {
  halt_and_kill_below(child) catch _ {}  // The rest of this needs no search.

  // `exec.stop` would also continue a paused process that can't be killed.
  _ = Exec.signal(child, :kill, true)
  has_ended = tasks.limit_waits(time_to_die, () => exec.wait_for_end(child)) is not :timed_out
  deadline = boot_clock.now() + time_to_die
  if list_strays(bystanders, survivors) is some(strays) and not strays.is_empty() {
    kill_families(strays) catch _ {}
  }

  while list_strays(bystanders, survivors) is some(strays) and boot_clock.now() < deadline {
    if strays.is_empty() { return has_ended }
    for pid in strays { _ = Exec.signal_adopted(pid, :kill) }
    if tasks.sleep(1ms) is not :woke { break }
  }

  false
}

fn list_strays(bystanders: [Int], survivors: Survivors) -> List<Int>? {
  :ok(adopted) = Exec.adopted() else return none
  adopted.filter(pid => not bystanders.has(pid) and not survivors.adopted.has(pid))
}

// Left to itself, a keeper kills from the top down, and that lets some processes take another step.
fn halt_and_kill_below(child: exec.Child) {
  keeper = find_keeper(child) else return
  if Exec.has_ended(child) { return }  // Then that wasn't its keeper.

  _ = Exec.signal(child, :stop, true)
  pausing.stop_below(keeper) catch _ {}
  kill_below(keeper, spared: Exec.pid(child))
}

// `spared` is the keeper's own child, at whose death it would kill the rest from the top down.
fn kill_below(keeper: Pid, spared: Int) {
  kill_each(killing_order(keeper, list_below(keeper)).filter(entry => entry.pid != spared))
}

// Kills these children of this process, and all that's below them.
fn kill_families(children: [Int]) {
  own_pid = Process.pid()
  all = list_all().filter(entry => entry.parent != own_pid or children.has(entry.pid))
  kill_each(killing_order(own_pid, descendants(own_pid, all)))
}

// One that hasn't been stopped is left to the caller, since its parent would see it die and move
// on. The caller also finds out whether any has survived.
fn kill_each(doomed: [Entry]) {
  for entry in doomed {
    if entry.state is not :active {
      send(entry, :kill) catch _ {}
    }
  }
}

// Linux sends SIGHUP and SIGCONT to a stopped group that loses its last anchor, which is a member
// whose parent is in another group of its session. It does the same to a session's leader when its
// terminal is closed. In this order, each process comes before any whose death could wake it.
fn killing_order(root: Int, found: [Entry]) -> List<Entry> {
  by_pid = Map.of(found, entry => (Int(entry.pid), entry))
  var anchors = Map<Int, Int>()
  for entry in found {
    parent = by_pid.get(entry.parent) else continue
    if parent.session == entry.session and parent.group != entry.group {
      anchors[entry.group] = entry.pid
    }
  }

  // Children come before parents, and an orphan counts as a child of its group's anchor.
  family = descendants(root, found.map(entry => {
    if by_pid.get(entry.parent)?.session == entry.session { return entry }
    Entry { ..entry, parent: anchors.get(entry.group) else entry.parent }
  }))

  // Anyone may be holding a terminal open, so what's on one comes first, the newest before the
  // rest.
  var terminal_since = Map<Int, Int>()
  for entry in family {
    own = if by_pid.get(entry.session) is some(leader) and leader.has_terminal {
      leader.start_time
    } else {
      0
    }

    terminal_since[entry.pid] = max(own, terminal_since.get(entry.parent) else 0)
  }

  family.sorted_by(entry => terminal_since[entry.pid]).reversed()
}
