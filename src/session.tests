const plan_text = """
  prompt-every 10s
  fresh-for 20s
  warn-after 45s
  lapse-after 1m
  person ann: operator safety
  person bo: operator
  person cy: quality
  stage warm-up: operator
  stage spin: operator safety
  stage overspeed ends-on-lapse: operator
  """

const ann: Size = 0
const bo: Size = 1
const cy: Size = 2
const spin: Size = 1
const overspeed: Size = 2

fn operator(person: Size) -> Post { Post { role: "operator", person } }
fn safety(person: Size) -> Post { Post { role: "safety", person } }

fn new_session() -> Session { Session.new(plan.parse(plan_text), 0s) }

// Shows the person a new prompt, and returns its code.
fn Session.ask(edit self, person: Size, now: Duration) -> Code {
  _ = @step(now, :prompt(person, 7))
  @people[person].prompt?.code else panic("a prompt was just issued")
}

fn Session.attend(edit self, person: Size, now: Duration) -> List<Event> {
  code = @ask(person, now)
  @step(now, :answer(person, :confirm(code)))
}

// Bo is the operator of warm-up, and confirmed at 0s.
fn warming_up() -> Session {
  var session = new_session()
  _ = session.attend(bo, 0s)
  session
}

test "the first stage waits for someone who can fill its role" {
  var session = new_session()
  _ = session.attend(cy, 1h)
  expect session.phase is :waiting
  expect session.attend(bo, 2h) == [:reply(bo, :confirmed), :started(0, [operator(bo)])]
}

test "a stage needs fresh confirmations, and a different person for each role" {
  var session = warming_up()
  expect session.step(20s, :request(spin)) == [:requested(spin)]
  _ = session.attend(ann, 20s)
  expect session.stage == 0 and session.phase is :running
  expect session.attend(bo, 39s).has(:started(spin, [operator(bo), safety(ann)]))
}

test "the earlier stage still has to be attended while the next one waits" {
  var session = warming_up()
  _ = session.step(1s, :request(spin))
  _ = session.step(1m, :tick)
  expect session.phase is :paused
}

test "a lapse comes exactly when the confirmation runs out" {
  var session = warming_up()
  _ = session.step(1m - 1us, :tick)
  expect session.phase is :running
  expect session.step(1m, :tick).has(:lapsed(:short_of(["operator"])))
  expect session.phase is :paused
}

test "an answer that arrives just after a lapse doesn't hide it" {
  var session = warming_up()
  code = session.ask(bo, 59s)
  _ = session.step(1m, :answer(bo, :confirm(code)))
  expect session.phase is :paused and session.people[bo].confirmed is none
}

test "one person's code doesn't confirm another" {
  var session = new_session()
  code = session.ask(cy, 0s)
  expect session.step(0s, :answer(bo, :confirm(code))) == [:reply(bo, :wrong_code)]
}

test "a role passes to someone who is attending when its holder leaves or goes quiet" {
  var session = warming_up()
  _ = session.attend(ann, 30s)
  expect session.crew == [operator(bo)]
  events = session.step(each(31s, 1m), :answer(bo, :leave))
  expect events.has(:handed_over([operator(ann)])) and session.phase is :running
}

test "leaving with nobody to take over is a lapse" {
  var session = warming_up()
  expect session.step(1s, :answer(bo, :leave)) == [:left(bo), :lapsed(:short_of(["operator"]))]
}

test "a stage can end the script at a lapse" {
  var session = warming_up()
  _ = session.step(1s, :request(overspeed))
  _ = session.step(1m, :tick)
  expect session.phase is :ended
}

fn Session.ask_to_restart(edit self, person: Size, now: Duration) -> List<Event> {
  code = @ask(person, now)
  @step(now, :answer(person, :restart(code)))
}

// Spin had bo and ann, and lapsed at 1m.
fn paused_in_spin() -> Session {
  var session = warming_up()
  _ = session.attend(ann, 0s)
  _ = session.step(0s, :request(spin))
  _ = session.step(1m, :tick)
  session
}

test "confirmations don't resume the script until someone restarts it" {
  var session = paused_in_spin()
  for person in [ann, bo, cy] { _ = session.attend(person, 61s) }
  expect session.phase is :paused
  expect session.ask_to_restart(bo, 62s).has(:restarted(bo, [operator(bo), safety(ann)]))
  expect session.phase is :running
}

test "a restart that's refused isn't remembered" {
  var session = paused_in_spin()
  expect session.ask_to_restart(bo, 61s).has(:reply(bo, :restart_short_of(["safety"])))
  _ = session.attend(ann, 62s)
  expect session.phase is :paused
}

test "a restart needs fresh confirmations" {
  var session = paused_in_spin()
  _ = session.attend(ann, 61s)
  expect session.ask_to_restart(bo, 81s).has(:reply(bo, :restart_short_of(["safety"])))
}

test "someone with no role in the stage can't restart it" {
  var session = paused_in_spin()
  for person in [ann, bo] { _ = session.attend(person, 61s) }
  expect session.ask_to_restart(cy, 62s).has(:reply(cy, :may_not_restart))
}

test "a restart can't be given ahead of the lapse, or with a code from before it" {
  var session = warming_up()
  expect session.ask_to_restart(bo, 0s).has(:reply(bo, :not_paused))
  code = session.ask(bo, 59s)
  _ = session.step(1m, :tick)
  expect session.step(1m, :answer(bo, :restart(code))) == [:reply(bo, :wrong_code)]
}

test "a stage that was requested before a lapse starts only after the restart" {
  var session = warming_up()
  _ = session.step(1s, :request(spin))
  for person in [ann, bo] { _ = session.attend(person, 61s) }
  expect session.phase is :paused and session.stage == 0
  _ = session.ask_to_restart(ann, 62s)
  expect session.phase is :running and session.stage == spin
}
