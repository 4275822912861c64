import ./plan
import ./presence { Code }

const plan_text = """
  prompt-every 10s
  fresh-for 20s
  warn-after 45s
  lapse-after 1m
  person ann: operator
  person bo: safety
  stage warm-up: operator
  stage spin: operator safety
  """

fn prompt_at(edit run: Session, now: Duration) -> Text {
  _ = run.step(now, :prompt(0, 42))
  text(run, :clear, 0, :prompt).trim_end()
}

test "a prompt says how things stand" {
  var run = Session.new(plan.parse(plan_text), 0s)
  expect prompt_at(edit run, 0s)
    == "prompt 1-000042 (stage warm-up is waiting; you aren't confirmed)"
  _ = run.step(1s, :answer(0, :confirm(Code { serial: 1, digits: 42 })))
  _ = run.step(1s, :request(1))
  expect prompt_at(edit run, 15s)
    == "prompt 2-000042 (stage warm-up is running; spin is waiting; you are operator; "
      + "your confirmation has 45s left)"
  expect prompt_at(edit run, 1m)
    == "prompt 3-000042 (stage warm-up is PAUSED until someone sends: restart CODE; "
      + "you aren't confirmed)"
}

test "a prompt that has run out isn't shown again" {
  var run = Session.new(plan.parse(plan_text), 0s)
  _ = prompt_at(edit run, 0s)
  _ = run.step(10s, :tick)
  expect text(run, :clear, 0, :prompt) == ""
}

test "only a running stage's prompts mention a stoppage" {
  (stopped, reply) =
    (each(Stoppage.certain, :in_doubt), each(Reply.prompt, :wrong_code, :unreadable))
  var run = Session.new(plan.parse(plan_text), 0s)
  _ = prompt_at(edit run, 0s)
  _ = run.step(1s, :answer(0, :confirm(Code { serial: 1, digits: 42 })))
  _ = prompt_at(edit run, 1s)
  expect text(run, stopped, 0, reply)
    .contains("(stage warm-up is running, but part of the script is stopped; you are operator;")
  _ = prompt_at(edit run, 1m)
  expect text(run, stopped, 0, reply) == text(run, :clear, 0, reply)
}

test "prompts follow the line from a lapse until the script goes on" {
  var run =
    Session.new(plan.parse(plan_text + "\nmake-safe 3s: ./safe\nmake-ready 5s: ./ready"), 0s)
  _ = prompt_at(edit run, 0s)
  _ = run.step(1s, :answer(0, :confirm(Code { serial: 1, digits: 42 })))
  expect prompt_at(edit run, 1m).contains("restart CODE; the line is being made safe; you aren't")
  _ = run.step(1m, :finished(:make_safe, :succeeded))
  expect prompt_at(edit run, 1m).contains("restart CODE; the line is safe; you aren't")
  _ = run.step(1m, :answer(0, :restart(Code { serial: 3, digits: 42 })))
  expect prompt_at(edit run, 1m).contains("(stage warm-up is restarting; you are operator; your")
  _ = run.step(1m, :finished(:make_ready, :succeeded))
  _ = run.step(1m, :caught_up)
  expect prompt_at(edit run, 1m).contains("(stage warm-up is running; you are operator; your")
}
