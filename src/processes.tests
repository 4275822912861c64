import unix { FakeProcess }
import ./fake_proc { keeper, proc_folder }

test "a process's name can't pass for its other fields" {
  stat = "77 (a) S 1 (b) S 42 77 9 0 -1 4194304 76 134 1 0 0 0 0 0 20 0 1 0 50302 2654208 389\n"
  expect parse_stat(77, stat)
    == Entry { pid: 77, parent: 42, start_time: 50302, group: 77, session: 9, child_faults: 134 }
  expect parse_stat(77, stat.replace("S 42", "T 42"))?.state == :stopped
  expect parse_stat(77, "77 (sh) S 42") is none
}

fn pids_below(root: Pid, parents: [(Pid, Int)]) -> List<Int> {
  all = parents.map(((pid, parent)) => Entry { pid, parent, start_time: 0 })
  descendants(root, all).map(entry => Int(entry.pid))
}

test "descendants are found parents first, whatever their pids" {
  expect pids_below(50, [(3, 7), (7, 60), (40, 1), (50, 40), (55, 40), (60, 50)]) == [60, 7, 3]
}

with Fs, Disk, FileInfo, FileControl = proc_folder(), Process, ProcessControl = FakeProcess.new()

test "younger siblings leave out older ones, and other parents' children" {
  Process.pid.answer_next(61)
  expect younger_siblings() == [62]
  Process.pid.answer_next(62)
  expect younger_siblings() == []
}

// The rest of this file builds families as a script can, and kills them in a model of Linux.
type Birth = plain | in_new_group | in_siblings_group | in_new_session | on_terminal(holder: u8)
type Deed = fork(parent: u8, Birth) | exit(which: u8)

// `holders` has the process that holds each session's terminal open.
type Kernel { all: List<Entry>, holders: Map<Int, Int> = Map() }

fn Kernel.pick(self, which: u8) -> Entry { @all[Int(which) % @all.size] }

fn Kernel.fork(edit self, parent: Entry, pid: Pid, time: Int, birth: Birth) {
  var child = Entry { ..parent, pid, parent: parent.pid, start_time: time }
  match birth {
    :plain => {}
    :in_new_group => child.group = pid
    :in_siblings_group => {
      sibling =
        @all.last_where(other => other.parent == parent.pid and other.session == parent.session)
      child.group = sibling?.group else pid
    }
    :in_new_session => (child.group, child.session, child.has_terminal) = (pid, pid, false)
    :on_terminal(holder) => {
      (child.group, child.session, child.has_terminal) = (pid, pid, true)
      @holders[pid] = @pick(holder).pid
    }
  }

  @all.push(child)
}

fn Kernel.is_anchored(self, group: Int) -> Bool {
  @all.any(
    member => member.group == group
      and if member.parent == keeper {
        member.session == 1
      } else {
        @all.any(parent => {
          parent.pid == member.parent and parent.session == member.session and parent.group != group
        })
      }
  )
}

// Returns the processes that this death wakes.
fn Kernel.end(edit self, pid: Int) -> List<Entry> {
  anchored = @all.filter(entry => @is_anchored(entry.group)).map(entry => entry.group)
  @all.retain(entry => entry.pid != pid)
  for edit entry in @all {
    if entry.parent == pid { entry.parent = keeper }
  }

  @all.filter(entry => {
    @holders.get(entry.pid) == pid or (anchored.has(entry.group) and not @is_anchored(entry.group))
  })
}

test "every process is killed, and none is woken first" (deeds: List<Deed>) {
  script = Entry { pid: 60, parent: keeper, start_time: 1, group: 60, session: 1 }
  var kernel = Kernel { all: [script] }
  for number, deed in deeds {
    match deed {
      :fork(parent, birth) => kernel.fork(kernel.pick(parent), 100 + number, 2 + number, birth)
      :exit(which) => if kernel.pick(which) != script { _ = kernel.end(kernel.pick(which).pid) }
    }
  }

  for entry in killing_order(keeper, descendants(keeper, kernel.all)) {
    expect kernel.end(entry.pid) == []
  }

  expect kernel.all == []
}
