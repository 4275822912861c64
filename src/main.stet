// A run is the work of several processes. All but the keepers are this program.
//
// - The wrapper is the `run` command (runner.stet). It prompts the people, writes the report, and
//   starts, pauses and kills the rest, as its Session decides (session.stet).
// - A keeper is std's `stet-exec`. It's the parent of the script, or of a minder, and adopts that
//   one's orphans. So whatever they start can be found below it (processes.stet).
// - A watchdog pauses the script, or make-ready, if the wrapper misses a deadline (watchdog.stet).
// - The lookout tells the wrapper if part of the script stays stopped (lookout.stet).
// - A minder runs make-safe or make-ready once, and holds it to its time limit (minder.stet).
//
// An errand isn't a process. It's the wrapper's record of one minder and its job (errand.stet).
import cli
import exec
import io
import printf
import sockets
import system
import unix
import ./console
import ./errand { Errand }
import ./killing
import ./lookout
import ./minder
import ./plan { Job, Plan }
import ./processes
import ./runner { Outcome }
import ./screen { Screen }
import ./script { Script }
import ./session { Session }
import ./signals
import ./watchdog

// The script is launched, continued or granted a stage only if the latest step left it running.
claim before Script.start(_) { runner.may_run() }

// It's continued by a signal. SIGSTOP and SIGKILL are let off, here and below, because they only
// halt it, and that has to be possible whoever is attending.
claim before ProcessControl.signal_exact(_, _, signal) {
  signal is :stop | :kill or runner.may_run()
}

claim before Script.grant(_, _) { runner.may_run() }

// It's launched, continued or let into another stage only while its crew is still fresh.
claim before Script.start(_) { runner.has_fresh_crew() }

claim before ProcessControl.signal_exact(_, _, signal) {
  signal is :stop | :kill or runner.has_fresh_crew()
}

// A script may ask for the stage that it's already in. That starts nothing, so it's granted on
// confirmations that still count, even if they're no longer fresh.
claim before Script.grant(_, _) { runner.has_fresh_crew() or runner.stays_in_its_stage() }

// There's no other way to continue it. A pause and a kill use `Exec.signal`, but only to halt it.
claim never uses ProcessControl.signal except [ProcessControl.signal_exact]
claim never uses Exec.signal except [Script.pause, killing.kill_tree]

// It's granted only the stage that's in force, and only if that's in the request that was last
// read. Requests are read one at a time, so the script may have sent another since.
claim before Script.grant(_, name) {
  (last Session.step(run, _, _) returned _ and run.plan.stages.get(run.stage)?.name == name)
    and (last Plan.find_stage(_, asked) returned _ and asked == name)
}

// A command is started only when it's called for, and make-ready only while its crew is fresh.
claim before Errand.start(job, _, _, _) { runner.is_called_for(job) }
claim before Errand.start(job, _, _, _) { job is :make_safe or runner.has_fresh_crew() }

// The session is told of a success only if that was the command's own verdict.
claim before Session.step(_, _, input) {
  if input is :finished(job, :succeeded) {
    last Errand.verdict(judged) returned some(:succeeded) and judged.job == job
  }
}

// Make-safe isn't killed until it has a verdict.
claim before Errand.kill(doomed, _) {
  doomed.job is :make_ready or last Errand.verdict returned some(_)
}

// Runs a script only while the required people keep confirming that they're there.
type Attended =
  // run a script, with its pipes and report in FOLDER (put -- before a script that takes options)
  | run(plan: cli.File, folder: cli.File, script: cli.Setting, arguments: List<Text>)
  | attend(folder: cli.File, name: Text)  // show a person's prompts, and send what they type
  | check(plan: cli.File)                 // read a plan, and list its stages
  | watchdog                              // only for run to start
  | lookout(keeper: processes.Pid)        // only for run to start
  | minder                                // only for run to start

Attended is cli.Cli

// A run exits with its script's code, so its own are the ones that timeout(1) uses.
const bad_usage: u8 = 2
const ended_by_lapse: u8 = 124
const run_failed: u8 = 125
const cannot_start: u8 = 127

fn complain(exit_code: u8, message: Str) -> u8 {
  io.report(exit_code, "attended: {system.unquoted_line(message)}")
}

fn read_plan(path: Path) -> Plan {
  text = io.read_text(path) catch e { fail plan.Invalid { message: e.unquoted() } }
  plan.parse(text) catch e {
    fail plan.Invalid { message: "{path.display()}: {e.message}" }
  }
}

fn check_plan(path: Path) -> u8 {
  checked = read_plan(path) catch e { return complain(bad_usage, e.message) }
  for stage in checked.stages {
    action = if stage.ends_on_lapse { "ends" } else { "pauses" }
    Console.print("{stage.name} needs {stage.roles.join(", ")}; a lapse {action} the script")
  }

  for job in Job.all {
    given = checked.command(job) else continue
    Console.print("{job.title} has {given.limit}: {given.words().join(" ")}")
  }

  0
}

fn exit_code(outcome: Outcome) -> u8 {
  match outcome {
    :exited(code) => u8(code)
    :killed(signal) => u8(128 + signal)
    :lapsed => ended_by_lapse
    :signaled(signal) => signal.exit_code()
    :cannot_start(_) => cannot_start
    :make_safe_failed | :unknown_stage(_) | :broken(_) => run_failed
  }
}

fn run_script(plan_path: Path, folder: Path, command: Command) -> u8 {
  checked = read_plan(plan_path) catch e { return complain(bad_usage, e.message) }

  // Nobody should have to turn up and confirm, only to learn that the script's name was mistyped.
  exec.check_exists(command) catch e {
    return complain(cannot_start, Outcome.cannot_start("{e}").describe())
  }

  for job in Job.all {
    given = checked.command(job) else continue
    exec.check_exists(exec.any_program(given.program, given.arguments)) catch e {
      return complain(cannot_start, "{job.title} can't be run: {e}")
    }
  }

  outcome = {
    io.make_folders(folder)
    _lock = io.lock("{folder}/", 0s) catch io.Error { reason: :busy, .. } {
      return complain(run_failed, "another run is using {folder.display()}")
    }

    sockets.receive_signals(signals.deadly() + [:tstp], received => {
      runner.run(checked, folder, command, received)
    })
  } catch e {
    // `complain` would wait forever for a console that nobody reads.
    var screen = Screen.open()
    screen.show("attended: {printf.replace_control_chars("{e}")}\n")
    screen.send_rest()
    return run_failed
  }

  if outcome is :signaled(signal) { Signals.exit_with_signal(signal) }
  exit_code(outcome)
}

fn main() -> u8 {
  command = cli.read<Attended>("attended") catch e { return cli.report(e) }
  match command {
    :run(file, folder, program, arguments) => {
      run_script(file.path(), folder.path(), exec.any_program(program.setting(), arguments))
    }
    :attend(folder, name) => {
      console.attend(folder.path(), name) catch e { return complain(bad_usage, "{e}") }
      0
    }
    :check(file) => check_plan(file.path())
    :watchdog => {
      watchdog.watch() catch e { return complain(run_failed, "{e}") }
      0
    }
    :lookout(keeper) => {
      lookout.look_out(keeper) catch e { return complain(run_failed, "{e}") }
      0
    }
    :minder => {
      minder.follow_order(order => exec.any_program(order.program, order.arguments)) catch e {
        return complain(run_failed, "{e}")
      }

      0
    }
  }
}
