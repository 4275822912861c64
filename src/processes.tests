import unix { FakeProcess }
import ./fake_proc { proc_folder }

test "a process's name can't pass for its other fields" {
  stat = "77 (a) S 1 (b) S 42 77 9 0 -1 4194304 76 134 1 0 0 0 0 0 20 0 1 0 50302 2654208 389\n"
  expect parse_stat(77, stat)
    == Entry { pid: 77, parent: 42, start_time: 50302, group: 77, session: 9, child_faults: 134 }
  expect parse_stat(77, stat.replace("S 42", "T 42"))?.state == :stopped
  expect parse_stat(77, "77 (sh) S 42") is none
}

fn pids_below(root: Pid, parents: [(Pid, Int)]) -> List<Int> {
  all = parents.map(((pid, parent)) => Entry { pid, parent, start_time: 0 })
  descendants(root, all).map(entry => Int(entry.pid))
}

test "descendants are found parents first, whatever their pids" {
  expect pids_below(50, [(3, 7), (7, 60), (40, 1), (50, 40), (55, 40), (60, 50)]) == [60, 7, 3]
}

with Fs, Disk, FileInfo, FileControl = proc_folder(), Process, ProcessControl = FakeProcess.new()

test "younger siblings leave out older ones, and other parents' children" {
  Process.pid.answer_next(61)
  expect younger_siblings() == [62]
  Process.pid.answer_next(62)
  expect younger_siblings() == []
}
