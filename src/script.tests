import exec { FakeExec, FakeStreams, Scripts }
import system { FakeDisk }
import unix { FakeProcess }

// /proc shows none of the script's processes, as `hidepid` has it for one that runs under sudo.
with Exec, Scripts = FakeExec.new(), Net = FakeStreams.new()
with Fs, Disk, FileInfo, FileControl = FakeDisk.new(), Process, ProcessControl = FakeProcess.new()

test "a script that /proc hides isn't left to run without a watchdog" {
  Exec.register("line", exec.Script { steps: [:sleep(1h)] })
  Process.is_alive.answer_next(true)
  expect Script.start("line") fails _
}

test "a script that has already ended needs no keeper" {
  Exec.register("line", exec.Script { code: 7 })
  Process.is_alive.answer_next(false)
  expect Script.start("line").keeper is none
}
