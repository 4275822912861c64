const plan_text = """
  prompt-every 10s
  fresh-for 20s
  warn-after 45s
  lapse-after 1m
  person ann: operator safety
  person bo: operator
  person cy: quality
  stage warm-up: operator
  stage spin: operator safety
  stage overspeed ends-on-lapse: operator
  """

const ann: Size = 0
const bo: Size = 1
const cy: Size = 2
const spin: Size = 1
const overspeed: Size = 2

fn operator(person: Size) -> Post { Post { role: "operator", person } }
fn safety(person: Size) -> Post { Post { role: "safety", person } }

fn new_session() -> Session { Session.new(plan.parse(plan_text), 0s) }

// Shows the person a new prompt, and returns its code.
fn Session.ask(edit self, person: Size, now: Duration) -> Code {
  _ = @step(now, :prompt(person, 7))
  @people[person].prompt?.code else panic("a prompt was just issued")
}

fn Session.attend(edit self, person: Size, now: Duration) -> List<Event> {
  code = @ask(person, now)
  @step(now, :answer(person, :confirm(code)))
}

// Bo is the operator of warm-up, and confirmed at 0s.
fn warming_up() -> Session {
  var session = new_session()
  _ = session.attend(bo, 0s)
  session
}

test "the first stage waits for someone who can fill its role" {
  var session = new_session()
  _ = session.attend(cy, 1h)
  expect session.phase is :waiting
  expect session.attend(bo, 2h) == [:reply(bo, :confirmed), :started(0, [operator(bo)])]
}

test "a stage needs fresh confirmations, and a different person for each role" {
  var session = warming_up()
  expect session.step(20s, :request(spin)) == [:requested(spin)]
  _ = session.attend(ann, 20s)
  expect session.stage == 0 and session.phase is :running
  expect session.attend(bo, 39s).has(:started(spin, [operator(bo), safety(ann)]))
}

test "the earlier stage still has to be attended while the next one waits" {
  var session = warming_up()
  _ = session.step(1s, :request(spin))
  _ = session.step(1m, :tick)
  expect session.phase is :paused
}

test "a lapse comes exactly when the confirmation runs out" {
  var session = warming_up()
  _ = session.step(1m - 1us, :tick)
  expect session.phase is :running
  expect session.step(1m, :tick).has(:lapsed(:short_of(["operator"])))
  expect session.phase is :paused
}

test "an answer that arrives just after a lapse doesn't hide it" {
  var session = warming_up()
  code = session.ask(bo, 59s)
  _ = session.step(1m, :answer(bo, :confirm(code)))
  expect session.phase is :paused and session.people[bo].confirmed is none
}

test "one person's code doesn't confirm another" {
  var session = new_session()
  code = session.ask(cy, 0s)
  expect session.step(0s, :answer(bo, :confirm(code))) == [:reply(bo, :wrong_code)]
}

test "a role passes to someone who is attending when its holder leaves or goes quiet" {
  var session = warming_up()
  _ = session.attend(ann, 30s)
  expect session.crew == [operator(bo)]
  events = session.step(each(31s, 1m), :answer(bo, :leave))
  expect events.has(:handed_over([operator(ann)])) and session.phase is :running
}

test "leaving with nobody to take over is a lapse" {
  var session = warming_up()
  expect session.step(1s, :answer(bo, :leave)) == [:left(bo), :lapsed(:short_of(["operator"]))]
}

test "a stage can end the script at a lapse" {
  var session = warming_up()
  _ = session.step(1s, :request(overspeed))
  _ = session.step(1m, :tick)
  expect session.phase is :ended
}
