import unix { FakeProcess }
import ./fake_proc { keeper, proc_folder, stat_file }

with Fs, Disk, FileInfo, FileControl = proc_folder(), Process, ProcessControl = FakeProcess.new()

// Has the system give these answers to the next signals.
fn answer_signals(answers: [ProcessControl.signal_exact]) {
  for answer in answers { ProcessControl.signal_exact.answer_next(answer) }
}

fn pids_sent(signal: unix.SignalKind) -> List<Int> {
  ProcessControl.signal_exact.calls.filter_map(call => {
    if call.args.what == signal { call.args.pid } else { none }
  })
}

test "only the script's processes are signaled: parents stop first, and continue last" {
  answer_signals(List.filled(6, :done))
  stop_below(keeper)
  continue_below(keeper)
  expect pids_sent(:stop) == [60, 61, 62] and pids_sent(:cont) == [62, 61, 60]
  expect ProcessControl.signal_exact.calls.all(call => call.args.start_time == call.args.pid * 100)
}

test "a process that has just ended needs no signal" {
  answer_signals([:done, :failed(:missing), :done])
  expect stop_below(keeper) succeeds
  expect pids_sent(:stop) == [60, 61, 62]
}

test "a process that can't be stopped is a failure, and the others are still stopped" {
  refused = each(0..3)
  answer_signals(List.filled_by(3, at => if at == refused { :failed(:denied) } else { :done }))
  var complaint = ""
  stop_below(keeper) catch e { complaint = "{e}" }
  expect complaint.contains("can't signal the script's process {60 + refused}")
  expect pids_sent(:stop) == [60, 61, 62]
}

test "a process that can't be continued is a failure" {
  answer_signals([:failed(:denied)])
  expect continue_below(keeper) fails _
}

// Each signal takes 10 ms, and meanwhile process 62 starts another, until it has started enough.
// The keeper reaps brief ones before anything can see them.
type Breeder { to_start: Int, refuses: Bool, are_brief: Bool = false, last_pid: Int = 100 }

Breeder is ProcessControl {
  forward signal,
    signal_group,
    wait_for_exit,
    set_resource_limit,
    nice,
    set_affinity,
    lock_memory,
    umask

  fn signal_exact(
    edit self,
    pid: Int,
    _start_time: Int,
    _what: unix.SignalKind,
  ) -> ProcessControl.signal_exact {
    Process.time_asleep += 10ms
    if @to_start > 0 {
      (@to_start, @last_pid) = (@to_start - 1, @last_pid + 1)
      if @are_brief {
        Fs.write_file("/proc/{keeper}/stat", stat_file(keeper, 1, child_faults: @last_pid))
      } else {
        Fs.write_file("/proc/{@last_pid}/stat", stat_file(@last_pid, 62))
      }
    }

    if pid == 62 and @refuses { :failed(:denied) } else { :done }
  }
}

test "processes that start during a pause are stopped too" {
  with ProcessControl = Breeder { to_start: 5, refuses: false } {
    stop_below(keeper)
    expect pids_sent(:stop).sorted() == [60, 61, 62, 101, 102, 103, 104, 105]
  }
}

test "a process that can't be stopped can't keep a pause going by starting others" {
  with ProcessControl = Breeder { to_start: Int.max_value(), refuses: true } {
    began = boot_clock.now()
    expect stop_below(keeper) fails _
    expect boot_clock.now() - began < 1s
  }
}

test "processes that start faster than they're stopped fail the pause" {
  with ProcessControl = Breeder { to_start: Int.max_value(), refuses: false } {
    expect stop_below(keeper) fails _
  }
}

test "a pause doesn't succeed while the script's processes are coming and going unseen" {
  Fs.write_file("/proc/61/stat", stat_file(61, 60).replace(" T ", " S "))
  with ProcessControl = Breeder { to_start: max_late_looks, refuses: false, are_brief: true } {
    expect stop_below(keeper) succeeds
  }

  with ProcessControl = Breeder { to_start: Int.max_value(), refuses: false, are_brief: true } {
    expect stop_below(keeper) fails _
  }
}

test "a process that's blocked is waited for only on request, and not for long" {
  Fs.write_file("/proc/61/stat", stat_file(61, 60).replace(" T ", " D "))
  answer_signals(List.filled(6, :done))
  stop_below(keeper)  // The clock is standing still, so a wait would never end.

  for _ in 0..50 { Process.read_clock.answer_next(0) }
  Process.time_asleep = patience
  stop_below(keeper, awaits_blocked: true)
  expect boot_clock.now() >= patience
}

test "the newcomers that are stopped are the script's, and aren't threads" {
  for (pid, parent) in [(101, 50), (102, 70), (104, 101), (105, 62)] {
    Fs.write_file("/proc/{pid}/stat", stat_file(pid, parent))
  }

  Fs.write_file("/proc/106/stat", stat_file(106, 62).replace("\n", "{" 0".repeat(15)} -1\n"))
  Fs.write_file("/proc/loadavg", "0.65 0.16 0.05 1/153 106\n")
  answer_signals(List.filled(3, :done))
  stop_newcomers(keeper, list_below(keeper), 100, 0s)
  expect pids_sent(:stop) == [101, 104, 105]
}
