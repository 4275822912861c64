// How one run of make-safe or make-ready turned out.
import json { Json }

pub type Verdict = succeeded | failed(Reason)

pub type Reason = exited(Int) | killed(Int) | timed_out | cannot_run | cannot_kill

pub Verdict is Json

pub fn Reason.describe(self) -> Text {
  match self {
    :exited(code) => "exit code {code}"
    :killed(signal) => "signal {signal}"
    :timed_out => "timed out"
    :cannot_run => "can't be run"
    :cannot_kill => "a process can't be killed"
  }
}
