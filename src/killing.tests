// Builds families as a script can, and kills them in a model of Linux.
import ./fake_proc { keeper }

type Birth = plain | in_new_group | in_siblings_group | in_new_session | on_terminal(holder: u8)
type Deed = fork(parent: u8, Birth) | exit(which: u8)

// `holders` has the process that holds each session's terminal open.
type Kernel { all: List<Entry>, holders: Map<Int, Int> = Map() }

fn Kernel.pick(self, which: u8) -> Entry { @all[Int(which) % @all.size] }

fn Kernel.fork(edit self, parent: Entry, pid: Pid, time: Int, birth: Birth) {
  var child = Entry { ..parent, pid, parent: parent.pid, start_time: time }
  match birth {
    :plain => {}
    :in_new_group => child.group = pid
    :in_siblings_group => {
      sibling =
        @all.last_where(other => other.parent == parent.pid and other.session == parent.session)
      child.group = sibling?.group else pid
    }
    :in_new_session => (child.group, child.session, child.has_terminal) = (pid, pid, false)
    :on_terminal(holder) => {
      (child.group, child.session, child.has_terminal) = (pid, pid, true)
      @holders[pid] = @pick(holder).pid
    }
  }

  @all.push(child)
}

fn Kernel.is_anchored(self, group: Int) -> Bool {
  @all.any(
    member => member.group == group
      and if member.parent == keeper {
        member.session == 1
      } else {
        @all.any(parent => {
          parent.pid == member.parent and parent.session == member.session and parent.group != group
        })
      }
  )
}

// Returns the processes that this death wakes.
fn Kernel.end(edit self, pid: Int) -> List<Entry> {
  anchored = @all.filter(entry => @is_anchored(entry.group)).map(entry => entry.group)
  @all.retain(entry => entry.pid != pid)
  for edit entry in @all {
    if entry.parent == pid { entry.parent = keeper }
  }

  @all.filter(entry => {
    @holders.get(entry.pid) == pid or (anchored.has(entry.group) and not @is_anchored(entry.group))
  })
}

test "every process is killed, and none is woken first" (deeds: List<Deed>) {
  script = Entry { pid: 60, parent: keeper, start_time: 1, group: 60, session: 1 }
  var kernel = Kernel { all: [script] }
  for number, deed in deeds {
    match deed {
      :fork(parent, birth) => kernel.fork(kernel.pick(parent), 100 + number, 2 + number, birth)
      :exit(which) => if kernel.pick(which) != script { _ = kernel.end(kernel.pick(which).pid) }
    }
  }

  for entry in killing_order(keeper, descendants(keeper, kernel.all)) {
    expect kernel.end(entry.pid) == []
  }

  expect kernel.all == []
}
