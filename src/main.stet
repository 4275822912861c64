import cli
import io
import system
import ./plan { Plan }

// Runs a script only while the required people keep confirming that they're there.
type Attended =
  | check(plan: cli.File)  // read a plan, and list its stages

Attended is cli.Cli

const bad_usage: u8 = 2

fn complain(exit_code: u8, message: Str) -> u8 {
  io.report(exit_code, "attended: {system.unquoted_line(message)}")
}

fn read_plan(path: Path) -> Plan {
  text = io.read_text(path) catch e { fail plan.Invalid { message: e.unquoted() } }
  plan.parse(text) catch e {
    fail plan.Invalid { message: "{path.display()}: {e.message}" }
  }
}

fn check_plan(path: Path) -> u8 {
  checked = read_plan(path) catch e { return complain(bad_usage, e.message) }
  for stage in checked.stages {
    action = if stage.ends_on_lapse { "ends" } else { "pauses" }
    Console.print("{stage.name} needs {stage.roles.join(", ")}; a lapse {action} the script")
  }

  0
}

fn main() -> u8 {
  command = cli.read<Attended>("attended") catch e { return cli.report(e) }
  match command {
    :check(file) => check_plan(file.path())
  }
}
