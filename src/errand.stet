// One run of make-safe or make-ready, as the wrapper sees it. The work is a minder process's.
import exec
import json
import ./boot_clock
import ./killing { Survivors }
import ./minder
import ./plan { Job, LineCommand }
import ./processes { Pid }
import ./verdict { Verdict }

// How long after the command's limit the wrapper gives up on a minder that has got stuck.
const margin = 1s

type Minder { child: exec.Child, bystanders: List<Int>, overdue_at: Duration }

// It has no minder if the command can't be run.
pub type Errand { pub readonly job: Job, minder: Minder? }

pub fn Errand.start(job: Job, command: LineCommand, stage: Str, folder: Path) -> Errand {
  claim succeeds and result.job == job

  Errand { job, minder: start_minder(command, stage, folder) }
}

fn start_minder(command: LineCommand, stage: Str, folder: Path) -> Minder? {
  :done = Exec.adopt_orphans() else return none
  :ok(bystanders) = Exec.adopted() else return none
  child = try minder.start(command, stage, folder)
  Minder { child, bystanders, overdue_at: boot_clock.now() + command.limit + margin }
}

pub fn Errand.find_keeper(self) -> Pid? { processes.find_keeper((try @minder).child) }

// Returns none while the command is still at work.
pub fn Errand.verdict(self) -> Verdict? {
  minder = @minder else return :failed(:cannot_run)
  is_overdue = boot_clock.now() >= minder.overdue_at
  if not Exec.has_ended(minder.child) {
    return if is_overdue { :failed(:timed_out) } else { none }
  }

  var printed = List<u8>()
  output = Exec.stream(minder.child, :output) else panic("the output is a pipe")
  _ = Net.read_some(output, edit printed, 4096)
  if json.try_decode<Verdict>(printed.utf8_lossy()) is some(found) { return found }
  :failed(
    if exec.wait_for_end(minder.child) is :killed(signal) { :killed(signal) } else { :cannot_run }
  )
}

// While the minder lasts, its own keeper adopts the command's orphans. So any that this program has
// adopted by then are someone else's.
pub fn Errand.update_bystanders(edit self) {
  claim @job == old @job

  edit minder = @minder else return
  :ok(adopted) = Exec.adopted() else return
  if not Exec.has_ended(minder.child) { minder.bystanders = adopted }
}

// Returns whether all its processes were seen to end.
pub fn Errand.kill(self, survivors: Survivors) -> Bool {
  minder = @minder else return true
  killing.kill_tree(minder.child, minder.bystanders, survivors)
}
