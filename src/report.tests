const plan_text = """
  prompt-every 10s
  fresh-for 20s
  warn-after 45s
  lapse-after 1m
  person ann: operator safety
  person bo: operator
  person cy: operator
  stage warm-up: operator
  stage spin: operator safety
  """

const ann: Size = 0
const bo: Size = 1
const cy: Size = 2

fn operator(person: Size) -> Post { Post { role: "operator", person } }
fn safety(person: Size) -> Post { Post { role: "safety", person } }

// The whole report of a run that ends at 5m, with its dates cut down to minutes and seconds.
fn report_of(events: [(Duration, Event)]) -> Text {
  var report = Report.new(plan.parse(plan_text), Moment.epoch()), text = ""
  for (now, event) in events { text += report.record(now, event) }
  text += report.finish(5m, "done")
  text.replace("1970-01-01T00:", "").replace(".000Z", "").trim_end()
}

test "a report shows every handover: at a new stage, during one, and across a pause" {
  report = report_of([
    (1s, :started(0, [operator(ann)])),
    (1s, :entered(0, [operator(ann)])),
    (10s, :requested(1)),
    (20s, :started(1, [operator(bo), safety(ann)])),
    (20s, :entered(1, [operator(bo), safety(ann)])),
    (30s, :left(bo)),
    (30s, :handed_over([operator(cy), safety(ann)])),
    (40s, :reply(bo, :wrong_code)),
    (45s, :aging(ann, 15s)),
    (1m, :expired(ann)),
    (1m, :lapsed(:short_of(["safety"]))),
    (2m, :restarted(ann, [operator(bo), safety(ann)])),
  ])

  expect report == """
    00:01  stage warm-up started: ann as operator
    00:10  stage spin is waiting for fresh confirmations: operator, safety
    00:20  stage spin started: bo as operator, ann as safety
    00:20  handover in stage spin: operator from ann to bo
    00:30  bo left
    00:30  handover in stage spin: operator from bo to cy
    00:45  warning: ann's confirmation runs out in 15s
    01:00  ann's confirmation ran out
    01:00  LAPSE in stage spin: nobody is attending as safety; the script is paused
    02:00  ann restarted stage spin: bo as operator, ann as safety
    02:00  handover in stage spin: operator from cy to bo
    05:00  run ended: done

    Coverage
      warm-up
        00:01 to 00:20  ann as operator (19s)
      spin
        00:20 to 00:30  bo as operator (10s)
        00:20 to 01:00  ann as safety (40s)
        00:30 to 01:00  cy as operator (30s)
        02:00 to 05:00  bo as operator (3m0s)
        02:00 to 05:00  ann as safety (3m0s)
    Handovers
      00:20  handover in stage spin: operator from ann to bo
      00:30  handover in stage spin: operator from bo to cy
      02:00  handover in stage spin: operator from cy to bo
    """
}

test "a run that never started says so" {
  expect report_of([])
    == "05:00  run ended: done\n\nCoverage\n  no stage started\nHandovers\n  none"
}

type Who = Int where 0 <= it <= 2
type Action = wait(u8) | attend(Who) | restart(Who) | leave(Who) | request(spin: Bool) | grant

fn input_for(action: Action, run: session.Session) -> session.Input {
  match action {
    :wait(_) => :tick
    :attend(who) => :answer(who, :confirm(run.people[who].prompt?.code else panic("no prompt")))
    :restart(who) => :answer(who, :restart(run.people[who].prompt?.code else panic("no prompt")))
    :leave(who) => :answer(who, :leave)
    :request(spin) => :request(if spin { 1 } else { 0 })
    :grant => :grant
  }
}

test "a report's open shifts are always the crew that the script runs under" (
  actions: List<Action>,
) {
  var run = session.Session.new(plan.parse(plan_text), 0s), now = 0s
  var report = Report.new(run.plan, Moment.epoch())
  for action in actions {
    if action is :wait(seconds) { now += 1s * Int(seconds % 70) }
    var events = List<Event>()
    if action is :attend(who) | :restart(who) { events = run.step(now, :prompt(who, 0)) }
    events += run.step(now, input_for(action, run))
    for event in events { _ = report.record(now, event) }

    open = report.coverage.visits.flat_map(visit => visit.shifts.filter(shift => shift.end is none))
    on_duty = if run.phase is :running { run.crew } else { [] }
    expect open.size == on_duty.size and open.all(shift => on_duty.has(shift.post))
    if run.phase is :running { expect report.coverage.stage() == run.stage }
  }
}

// Adds up the lengths that a summary gives for each person, in each role of each stage.
fn times_in(summary: Str) -> Map<Text, Duration> {
  var totals = Map<Text, Duration>(), stage = ""
  for line in summary.lines() {
    match line.words().list()[..] {
      [name] => stage = name
      [_, "to", _, person, "as", role, length] => {
        spent = time.parse_duration(length.trim_chars(brackets)) else panic("not a length")
        if spent > 0s { totals.get_or_insert("{stage} {person} {role}", 0s) += spent }
      }
      else => {}
    }
  }

  totals
}

const brackets = ascii_set("()")

fn handovers_in(text: Str) -> List<Text> {
  text.lines().filter_map(line => copy try line.cut_text("handover in stage ").1)
}

const names: List<Text> = ["ann", "bo", "cy"]

// No stage of this plan has a role twice.
fn role_changes(before: [Post], after: [Post]) -> List<Text> {
  before.filter_map(post => {
    successor = try after.first_where(other => other.role == post.role)
    if successor.person == post.person { return none }
    "{post.role} from {names[post.person]} to {names[successor.person]}"
  })
}

test "the written report has everyone's time on duty, and each handover in both its parts" (
  actions: List<Action>,
) {
  var run = session.Session.new(plan.parse(plan_text), 0s), now = 0s
  var report = Report.new(run.plan, Moment.epoch()), text = ""
  var times = Map<Text, Duration>(), handovers = List<Text>()
  var stage = "", last_crew = List<Post>()
  for action in [Action.attend(bo), :attend(ann), :attend(cy)] + actions {
    seconds = if action is :wait(count) { Int(count % 70) } else { 0 }
    for second in 0..max(seconds, 1) {
      if second < seconds {
        now += 1s
        for post in if run.phase is :running { run.crew } else { [] } {
          key = "{run.current_stage().name} {names[post.person]} {post.role}"
          times.get_or_insert(key, 0s) += 1s
        }
      }

      if action is :attend(who) | :restart(who) { _ = run.step(now, :prompt(who, 0)) }
      events = run.step(now, input_for(action, run))
      text += report.record_all(now, events)

      // One step may have two crews, as when a handover comes just before a grant.
      for event in events {
        if event is :entered(number, _) { stage = run.plan.stages[number].name }
        if event is :entered(_, posts) | :handed_over(posts) | :restarted(_, posts) {
          handovers += role_changes(last_crew, posts).map(change => "{stage}: {change}")
          last_crew = posts
        }
      }
    }
  }

  summary = report.finish(now, "done")
  expect times_in(summary) == times
  expect handovers_in(text) == handovers and handovers_in(summary) == handovers
}
