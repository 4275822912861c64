// These tests run the real main on a simulated machine. The scripts in test/ use real pipes and
// processes.
import server/scenarios { CommandResult, run_command }

const good_plan = """
  prompt-every 10s
  fresh-for 20s
  warn-after 45s
  lapse-after 1m
  person ann: operator safety
  person bo: operator
  stage warm-up: operator
  stage overspeed ends-on-lapse: operator safety
  """

fn with_plans(scene: fn()) {
  scenarios.run(main, autostart: false, files: [("good", good_plan), ("bad", "\nstage")], scene)
}

test "check lists a plan's stages" with scenarios {
  with_plans(() => {
    expect run_command("check good") == CommandResult {
      stdout: "warm-up needs operator; a lapse pauses the script\n"
        + "overspeed needs operator, safety; a lapse ends the script\n",
    }
  })
}

test "check says what's wrong with a plan" with scenarios {
  with_plans(() => {
    expect run_command("check gone")
      == CommandResult { exit_code: 2, stderr: "attended: gone: no such file or folder\n" }
    bad = run_command("check bad")
    expect bad.exit_code == 2 and bad.stderr.starts_with("attended: bad: line 2: expected")
  })
}

test "check lists the line's commands after the stages" with scenarios {
  with_plans(() => {
    commands = "\nmake-ready 5s: ./ready\nmake-safe 3s: ./safe plc:502 belt#2  # stop it"
    scenarios.write_file("both", good_plan + commands)
    expect run_command("check both") == CommandResult {
      stdout: run_command("check good").stdout
        + "make-safe has 3s: ./safe plc:502 belt#2\nmake-ready has 5s: ./ready\n",
    }
  })
}

test "check refuses a plan whose commands are wrong" with scenarios {
  commands = each(
    "make-safe 0s: ./safe",
    "make-safe: ./safe",
    "make-safe 3s:",
    "make-safe 3s: ./safe\nmake-safe 3s: ./safe",
    "make-ready 5s: ./ready",
  )

  with_plans(() => {
    scenarios.write_file("wrong", "{good_plan}\n{commands}")
    expect run_command("check wrong").exit_code == 2
  })
}

const brisk_plan = """
  prompt-every 2s
  fresh-for 3s
  warn-after 4s
  lapse-after 5s
  person ann: operator
  person bo: operator
  stage a: operator
  """

fn check_text(text: Str) -> CommandResult {
  scenarios.write_file("plan", text)
  run_command("check plan")
}

test "check prints the same with a typing-time" with scenarios {
  with_plans(() => {
    expect check_text(brisk_plan + each("", "\ntyping-time 1s"))
      == CommandResult { stdout: "a needs operator; a lapse pauses the script\n" }
  })
}

test "check refuses a plan whose typing-time is wrong" with scenarios {
  text = each(
    "{brisk_plan}\ntyping-time 0s",
    "{brisk_plan}\ntyping-time 1001ms",
    "{brisk_plan}\ntyping-time 1s\ntyping-time 1s",
    "{brisk_plan.replace("fresh-for 3s", "fresh-for 4s")}\ntyping-time 2s",
  )

  with_plans(() => { expect check_text(text).exit_code == 2 })
}
