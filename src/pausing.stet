// Stops and continues every process below a given one. The script's group isn't enough, since
// common tools such as timeout(1) and setsid(1) leave it.
import error
import tasks
import unix
import ./boot_clock
import ./processes { Entry, Pid, list_below, look_up, no_signal_was_refused, send }

// How often a paused script is stopped again, in case something else has continued it.
pub const stop_again_every = 250ms

// The longest that a pause waits, in all, for processes to stop. After that, halting comes first.
const patience = 500ms

// How many more looks it then takes before it fails. A time limit would fail on a slow machine.
const max_late_looks = 10

// What one look at the processes shows. An incomplete one may have missed some.
type Look = incomplete | moving | still

table is_last_look(look: Look, was_refused: Bool, late_looks: Int) -> Bool {
  :still      | _     | _ => true
  :moving     | true  | _ => true
  :moving     | false | _ => late_looks > 0
  // A process that can't be stopped might go on starting others forever.
  :incomplete | true  | _ => late_looks > 0
  :incomplete | false | _ => late_looks >= max_late_looks
}

// Parents stop first and continue last, so that a shell never sees its job stopped and moves on.
// If one can't be stopped, the rest are before this fails, since the watchdog can do no more.
//
// With `awaits_blocked` it waits for a blocked process too, in case that's forking. But one may
// stay blocked for good, as on a hung disk, and then the call takes all of its patience.
pub fn stop_below(root: Pid, awaits_blocked: Bool = false) {
  // It succeeds only if each process that it found at its last look has been stopped, or has ended.
  claim if succeeds {
    no_signal_was_refused() and last list_below(root) returned found and every entry in found {
      ProcessControl.signal_exact(entry.pid, entry.start_time, :stop) called
    }
  }

  // A process may start or continue another before its signal comes, so look until nothing changes.
  var signaled = Set<(Int, Int)>(), refusal: error.Error? = none
  var earlier = List<Entry>(), look = Look.incomplete, late_looks = 0
  deadline = boot_clock.now() + patience
  loop {
    invariant refusal is not none or no_signal_was_refused()

    began = boot_clock.now()
    (known, reaped, newest) = (signaled.size, processes.reaped_by(root), processes.newest_pid())
    found = list_below(root)
    for at, entry in found {
      invariant refusal is not none or no_signal_was_refused()
      invariant every key in signaled { ProcessControl.signal_exact(key.0, key.1, :stop) called }
      invariant every done in found[..at] { signaled.has((done.pid, done.start_time)) }

      is_new = signaled.add((entry.pid, entry.start_time))
      if not is_new and entry.state is not :active { continue }
      wait_for_parent(entry, root, deadline)
      send(entry, :stop) catch e { refusal = e }
    }

    // One that ended before the look got to it may have started another, which the look missed.
    is_complete = signaled.size == known and processes.reaped_by(root) == reaped
    is_still = found == earlier and not found.any(entry => may_be_forking(entry, awaits_blocked))
    look = if not is_complete { :incomplete } else if is_still { :still } else { :moving }

    // A look only shows what had stopped when it began. After a refusal that no longer matters.
    time = if refusal is none { began } else { boot_clock.now() }
    if time >= deadline { late_looks += 1 }
    if is_last_look(look, refusal is not none, late_looks) { break }

    stop_newcomers(root, found, newest, deadline) catch error.Error(e) { refusal = e }
    earlier = found
  }

  if refusal is some(failure) { fail failure }
  if look is :incomplete {
    fail error.other("the script starts processes faster than they can be paused")
  }
}

// A signal waits for a fork, so a process that has yet to stop may still start another.
fn may_be_forking(entry: Entry, awaits_blocked: Bool) -> Bool {
  entry.state is :active or (awaits_blocked and entry.state is :blocked)
}

// A step that keeps relaunching itself is quicker than a search. But pids are given out in order,
// so this follows it through those after `newest`. If it misses, the next look isn't complete.
fn stop_newcomers(root: Pid, found: [Entry], newest: Int, deadline: Duration) {
  claim if succeeds { no_signal_was_refused() }

  var family = Set.of([Int(root)] + found.map(entry => Int(entry.pid))), seen = newest
  until = boot_clock.now() + boot_clock.tick
  while boot_clock.now() < until {
    latest = processes.newest_pid()
    if latest <= seen { return }
    for pid in seen + 1..=latest {
      entry = look_up(Pid.of(pid) else continue) else continue
      if entry.is_thread or not family.has(entry.parent) { continue }
      family.add(pid)
      wait_for_parent(entry, root, deadline)
      send(entry, :stop)
    }

    seen = latest
  }
}

// A signal only takes effect when its process next gets a CPU. A shell that's waiting for a job
// would first notice that the job had stopped.
fn wait_for_parent(child: Entry, root: Pid, deadline: Duration) {
  pid = Pid.of(child.parent) else return
  if pid == root { return }
  while look_up(pid) is some(entry) and entry.state is :active and boot_clock.now() < deadline {
    _ = tasks.sleep(200us)
  }
}

pub fn continue_below(root: Pid) {
  claim if succeeds { no_signal_was_refused() }

  for entry in list_below(root).reversed() { send(entry, :cont) }
}
