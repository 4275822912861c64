const plan_text = """
  prompt-every 10s
  fresh-for 20s
  warn-after 45s
  lapse-after 1m
  person ann: operator safety
  person bo: operator
  person cy: quality
  stage warm-up: operator
  stage spin: operator safety
  stage overspeed ends-on-lapse: operator
  """

const ann: Size = 0
const bo: Size = 1
const cy: Size = 2
const spin: Size = 1
const overspeed: Size = 2

fn operator(person: Size) -> Post { Post { role: "operator", person } }
fn safety(person: Size) -> Post { Post { role: "safety", person } }

const make_safe = "\nmake-safe 3s: ./safe"
const both_commands = "\nmake-safe 3s: ./safe\nmake-ready 5s: ./ready"

fn new_session(commands: Str = "") -> Session { Session.new(plan.parse(plan_text + commands), 0s) }

// Shows the person a new prompt, and returns its code.
fn Session.ask(edit self, person: Size, now: Duration) -> Code {
  _ = @step(now, :prompt(person, 7))
  @people[person].prompt?.code else panic("a prompt was just issued")
}

fn Session.attend(edit self, person: Size, now: Duration) -> List<Event> {
  code = @ask(person, now)
  @step(now, :answer(person, :confirm(code)))
}

// Bo is the operator of warm-up, and confirmed at 0s.
fn warming_up(commands: Str = "") -> Session {
  var session = new_session(commands)
  _ = session.attend(bo, 0s)
  session
}

test "the first stage waits for someone who can fill its role" {
  var session = new_session()
  _ = session.attend(cy, 1h)
  expect session.phase is :waiting
  expect session.attend(bo, 2h)
    == [:reply(bo, :confirmed), :started(0, [operator(bo)]), :entered(0, [operator(bo)])]
}

test "a stage needs fresh confirmations, and a different person for each role" {
  var session = warming_up()
  expect session.step(20s, :request(spin)) == [:requested(spin)]
  _ = session.attend(ann, 20s)
  expect session.stage == 0 and session.phase is :running
  expect session.attend(bo, 39s).has(:started(spin, [operator(bo), safety(ann)]))
}

test "the earlier stage still has to be attended while the next one waits" {
  var session = warming_up()
  _ = session.step(1s, :request(spin))
  _ = session.step(1m, :tick)
  expect session.phase is :paused
}

// The report has been told that bo and ann start spin, and both confirmed at 0s.
fn about_to_spin() -> Session {
  var session = warming_up()
  _ = session.attend(ann, 0s)
  expect session.step(1s, :request(spin)).has(:started(spin, [operator(bo), safety(ann)]))
  session
}

test "a new crew takes over at the grant, if it was fresh until a moment ago" {
  var session = about_to_spin()
  expect session.stage == 0 and session.crew == [operator(bo)]
  expect session.step(20499ms, :grant) == [:entered(spin, [operator(bo), safety(ann)])]
}

test "a new crew that breaks up or goes stale before the grant is no lapse" {
  var session = about_to_spin()
  (now, input) = each((2s, Input.answer(ann, :leave)), (20500ms, Input.grant))
  expect session.step(now, input).last() == :requested(spin)
  expect session.step(now, :grant).is_empty()
  expect session.phase is :running and session.stage == 0 and session.next?.stage == spin
}

test "a lapse comes exactly when the confirmation runs out" {
  var session = warming_up()
  _ = session.step(1m - 1us, :tick)
  expect session.phase is :running and session.next_expiry() == 1m
  expect session.step(1m, :tick).has(:lapsed(:short_of(["operator"])))
  expect session.phase is :paused
}

test "the next expiry is that of the crew's oldest confirmation, and nobody else's" {
  (first, second) = each((ann, bo), (bo, ann))
  var session = new_session()
  for (person, now) in [(cy, 0s), (first, 1s), (second, 5s)] { _ = session.attend(person, now) }
  _ = session.step(5s, :request(spin))
  _ = session.step(5s, :grant)
  expect session.crew.size == 2 and session.next_expiry() == 61s
  _ = session.attend(first, 30s)
  expect session.next_expiry() == 65s
  _ = session.step(65s, :tick)
  expect session.phase is :paused and session.next_expiry() is none
}

test "an answer that arrives just after a lapse doesn't hide it" {
  var session = warming_up()
  code = session.ask(bo, 59s)
  _ = session.step(1m, :answer(bo, :confirm(code)))
  expect session.phase is :paused and session.people[bo].confirmed is none
}

test "one person's code doesn't confirm another" {
  var session = new_session()
  code = session.ask(cy, 0s)
  expect session.step(0s, :answer(bo, :confirm(code))) == [:reply(bo, :wrong_code)]
}

test "a role passes to someone who is attending when its holder leaves or goes quiet" {
  var session = warming_up()
  _ = session.attend(ann, 30s)
  expect session.crew == [operator(bo)]
  events = session.step(each(31s, 1m), :answer(bo, :leave))
  expect events.has(:handed_over([operator(ann)])) and session.phase is :running
}

test "leaving with nobody to take over is a lapse" {
  var session = warming_up()
  expect session.step(1s, :answer(bo, :leave)) == [:left(bo), :lapsed(:short_of(["operator"]))]
}

test "an interruption is a lapse, but only while the script is running" {
  var session = warming_up()
  expect session.step(1s, :interrupt(:suspended)) == [:lapsed(:suspended)]
  _ = session.attend(bo, 2s)
  expect session.step(3s, :interrupt(:stalled)).is_empty() and session.phase is :paused
}

test "a stage can end the script at a lapse" {
  var session = warming_up()
  _ = session.step(1s, :request(overspeed))
  _ = session.step(1s, :grant)
  _ = session.step(1m, :tick)
  expect session.phase is :ended
}

fn Session.ask_to_restart(edit self, person: Size, now: Duration) -> List<Event> {
  code = @ask(person, now)
  @step(now, :answer(person, :restart(code)))
}

// Spin had bo and ann, and lapsed at 1m.
fn paused_in_spin() -> Session {
  var session = warming_up()
  _ = session.attend(ann, 0s)
  _ = session.step(0s, :request(spin))
  _ = session.step(0s, :grant)
  _ = session.step(1m, :tick)
  session
}

test "confirmations don't resume the script until someone restarts it" {
  var session = paused_in_spin()
  for person in [ann, bo, cy] { _ = session.attend(person, 61s) }
  expect session.phase is :paused
  expect session.ask_to_restart(bo, 62s).has(:restarted(bo, [operator(bo), safety(ann)]))
  expect session.phase is :running
}

test "a restart that's refused isn't remembered" {
  var session = paused_in_spin()
  expect session.ask_to_restart(bo, 61s).has(:reply(bo, :restart_short_of(["safety"])))
  _ = session.attend(ann, 62s)
  expect session.phase is :paused
}

test "a restart needs fresh confirmations" {
  var session = paused_in_spin()
  _ = session.attend(ann, 61s)
  expect session.ask_to_restart(bo, 81s).has(:reply(bo, :restart_short_of(["safety"])))
}

test "a restart is refused once its prompt has run out, even if there's no new one yet" {
  var session = warming_up()
  _ = session.step(1m, :tick)
  code = session.ask(bo, 61s)
  _ = session.attend(ann, 70s)
  expect session.step(71s, :answer(bo, :restart(code))) == [:reply(bo, :wrong_code)]
  expect session.phase is :paused
}

test "someone with no role in the stage can't restart it" {
  var session = paused_in_spin()
  for person in [ann, bo] { _ = session.attend(person, 61s) }
  expect session.ask_to_restart(cy, 62s).has(:reply(cy, :may_not_restart))
}

test "a restart can't be given ahead of the lapse, or with a code from before it" {
  var session = warming_up()
  expect session.ask_to_restart(bo, 0s).has(:reply(bo, :not_paused))
  code = session.ask(bo, 59s)
  _ = session.step(1m, :tick)
  expect session.step(1m, :answer(bo, :restart(code))) == [:reply(bo, :wrong_code)]
}

test "a stage that was requested before a lapse starts only after the restart" {
  var session = warming_up()
  _ = session.step(1s, :request(spin))
  for person in [ann, bo] { _ = session.attend(person, 61s) }
  expect session.phase is :paused and session.stage == 0
  _ = session.ask_to_restart(ann, 62s)
  _ = session.step(62s, :grant)
  expect session.phase is :running and session.stage == spin
}

test "each confirmation gets one warning as it ages, and one when it runs out" {
  var session = warming_up()
  expect session.step(44s, :tick).is_empty()
  expect session.step(45s, :tick) == [:aging(bo, 15s)]
  expect session.step(46s, :tick).is_empty()
  _ = session.attend(bo, 50s)
  expect session.step(100s, :tick) == [:aging(bo, 10s)]
  expect session.step(110s, :tick) == [:expired(bo), :lapsed(:short_of(["operator"]))]
}

test "a restart is refused, and forgotten, while the line is being made safe" {
  var session = warming_up(make_safe)
  expect session.step(1s, :interrupt(:suspended)) == [:lapsed(:suspended)]
  expect session.step(1s, :starting_make_safe) == [:line(:being_made_safe)]
  expect session.ask_to_restart(bo, 2s) == [:reply(bo, :confirmed), :reply(bo, :not_safe_yet)]
  expect session.step(3s, :finished(:make_safe, :succeeded)) == [:line(:safe)]
  expect session.phase is :paused
  _ = session.ask_to_restart(bo, 4s)
  expect session.phase is :running and session.line is none
}

test "a make-safe that finished before a lapse doesn't count for it" {
  var session = warming_up(make_safe)
  _ = session.step(1m, :finished(:make_safe, :succeeded))
  expect session.line == :being_made_safe
}

test "a make-safe that fails ends the run, and isn't tried again" {
  var session = warming_up(make_safe)
  _ = session.step(1m, :tick)
  expect session.step(1m, :finished(:make_safe, :failed(:timed_out)))
    == [:line(:not_safe(:timed_out)), :ended]
  expect session.phase is :ended and session.step(1m, :end(false)) == [:ended]
  expect session.line == :not_safe(:timed_out)
}

test "an end that isn't clean makes the line safe, unless this pause has" {
  var clean = warming_up(make_safe)
  var cut_short = warming_up(make_safe)
  var paused = warming_up(make_safe)
  expect clean.step(1s, :end(true)) == [:ended]
  expect clean.step(1s, :starting_make_safe) == [] and clean.line is none
  expect cut_short.step(1s, :end(false)) == [:ended]
  expect cut_short.step(1s, :starting_make_safe) == [:line(:being_made_safe)]
  _ = paused.step(1m, :tick)
  _ = paused.step(1m, each(Input.tick, :finished(:make_safe, :succeeded)))
  line = paused.line
  expect paused.step(1m, :end(false)) == [:ended] and paused.line == line
}

// Bo restarted warm-up at 1m.
fn restarting() -> Session {
  var session = warming_up(both_commands)
  _ = session.step(1s, :request(spin))
  _ = session.step(1m, :tick)
  _ = session.step(1m, :finished(:make_safe, :succeeded))
  expect session.ask_to_restart(bo, 1m)
    == [:reply(bo, :confirmed), :restarted(bo, [operator(bo)]), :line(:being_made_ready)]
  session
}

test "neither a second restart nor a waiting stage gets ahead of make-ready" {
  var session = restarting()
  expect session.ask_to_restart(ann, 61s).has(:reply(ann, :already_restarting))
  expect session.step(61s, :caught_up).is_empty() and session.phase is :restarting
  expect session.step(62s, :finished(:make_ready, :succeeded)) == [:line(:ready)]
  expect session.step(62s, :caught_up) == [:started(spin, [operator(bo), safety(ann)])]
}

test "once the line is ready, the script waits for a fresh crew but for no second restart" {
  var session = restarting()
  _ = session.step(79s, :finished(:make_ready, :succeeded))
  _ = session.step(80s, :caught_up)
  expect session.phase is :restarting
  expect session.attend(ann, 81s) == [:reply(ann, :confirmed), :handed_over([operator(ann)])]
  expect session.phase is :running
}

test "whatever halts a restarting stage makes the line safe again" {
  var session = restarting()
  (now, input) = each(
    (2m, Input.finished(:make_ready, :succeeded)),
    (61s, Input.finished(:make_ready, :failed(:exited(3)))),
    (61s, Input.answer(bo, :leave)),
    (61s, Input.interrupt(:suspended)),
    (61s, Input.end(true)),
  )

  _ = session.step(now, input)
  expect session.step(now, :starting_make_safe) == [:line(:being_made_safe)]
  expect not session.phase.is_attended
}

const typing_time = "\ntyping-time 4s"

test "a replaced code has its usual effects, and then the newer prompt is shown again" {
  var session = new_session(typing_time)
  (code, newer) = (session.ask(bo, 0s), session.ask(bo, 10s))
  expect session.step(13s, :answer(bo, :restart(code))) == [
    :reply(bo, :confirmed),
    :reply(bo, :not_paused),
    :reply(bo, :prompt),
    :started(0, [operator(bo)]),
    :entered(0, [operator(bo)]),
  ]
  expect session.people[bo].prompt?.code == newer and session.next_expiry() == 1m
}

test "the typing time doesn't carry a code across a lapse" {
  var session = warming_up(typing_time)
  (earlier, newer) = (session.ask(bo, 49s), session.ask(bo, 59s))
  if each(false, true) { _ = session.ask(bo, 1m) }
  code = each(earlier, newer)
  expect session.step(1m, :answer(bo, :restart(code))).has(:reply(bo, :wrong_code))
  expect session.phase is :paused and session.people[bo].confirmed is none
}

// The rest of this file compares a Session with a slow model of the test's plan.
type Who = Int where 0 <= it <= 2
type StageNumber = Int where 0 <= it <= 2
type Seconds = Int where 0 <= it <= 70

type Action =
  | wait(Seconds)
  | show_prompt(Who)
  | answer(Who, restart: Bool)
  | attend(Who, restart: Bool)
  | replay(Who, which: u8, restart: Bool)
  | leave(Who)
  | request(StageNumber)
  | grant
  | finish(Job, is_success: Bool)

type ShownCode { at: Int, good_until: Int }

type Model {
  jobs: List<Job>,
  typing_seconds: Int,
  // The jobs that have yet to succeed since the last lapse, in order.
  owed: List<Job> = [],
  second: Int = 0,
  phase: Phase = :waiting,
  stage: Int = 0,
  wanted: Int? = none,
  // Whom the report has named as starting that stage.
  named: List<Size> = [],
  // Each person's codes, newest first.
  shown: List<List<ShownCode>> = [[], [], []],
  seen_at: [Int?; 3] = [none; 3],
}

fn Model.is_staffed(self, stage: Int, seconds: Int) -> Bool {
  here = @seen_at.map(seen => seen is some(at) and @second < at + seconds)
  if stage == spin { here[ann] and here[bo] } else { here[ann] or here[bo] }
}

fn Model.forget(edit self, who: Who) {
  @seen_at[who] = none
  for edit code in @shown[who] { code.good_until = @second }
}

fn Model.lapse(edit self) {
  @phase = if @stage == overspeed { :ended } else { :paused }
  @owed = @jobs
  for who in 0..3 { @forget(who) }
}

fn Model.finish(edit self, job: Job, is_success: Bool) {
  if @owed.first() != job or (job is :make_ready and @phase is not :restarting) { return }
  if is_success {
    _ = @owed.remove(0)
  } else if job is :make_ready {
    @lapse()
  } else {
    (@phase, @owed) = (:ended, [])
    for who in 0..3 { @forget(who) }
  }
}

fn Model.settle(edit self) {
  if @phase is :running | :restarting and not @is_staffed(@stage, 60) { @lapse() }
  if @phase is :restarting and @owed.is_empty() and @is_staffed(@stage, 20) { @phase = :running }
  if @phase is :waiting and @is_staffed(@stage, 20) { @phase = :running }
}

fn Model.show_prompt(edit self, who: Who) {
  // Only one earlier code is good at a time. In a real run, any before it have run out by now.
  if @shown[who].first() is some(last) and @second < last.good_until {
    for edit code in @shown[who][1..] { code.good_until = @second }
  }

  for edit code in @shown[who] {
    code.good_until = min(code.good_until, @second + @typing_seconds)
  }

  @shown[who].insert(0, ShownCode { at: @second, good_until: @second + 10 + @typing_seconds })
}

// The person sends the code that they were shown `back` prompts before their last.
fn Model.answer(edit self, who: Who, restart: Bool, back: Int = 0) {
  edit code = @shown[who].get(back) else return
  if @second >= code.good_until { return }
  code.good_until = @second
  @seen_at[who] = max(code.at, @seen_at[who] else 0)
  if restart and @phase is :paused and who != cy and @is_staffed(@stage, 20) {
    if not @owed.has(:make_safe) { @phase = :restarting }
  }
}

fn Model.act(edit self, action: Action) {
  match action {
    :wait(seconds) => for _ in 0..seconds {
      @second += 1
      @settle()
    }
    :show_prompt(who) => @show_prompt(who)
    :answer(who, restart) => @answer(who, restart)
    :attend(who, restart) => {
      @show_prompt(who)
      @answer(who, restart)
    }
    :replay(who, which, restart) => if @shown[who].size > 1 {
      @answer(who, restart, back: 1 + Int(which) % (@shown[who].size - 1))
    }
    :leave(who) => @forget(who)
    :request(stage) => if stage != @stage { @wanted = stage }
    :grant => if @phase is :running and @wanted is some(stage) {
      // Those who were named get another half second.
      is_in_time = @named.all(who => @seen_at[who] is some(at) and @second <= at + 20)
      if @is_staffed(stage, 20) or (is_in_time and not @named.is_empty()) {
        (@stage, @wanted) = (stage, none)
      }
    }
    :finish(job, is_success) => @finish(job, is_success)
  }

  @settle()
}

fn Session.send(edit self, who: Who, code: Code?, restart: Bool, now: Duration) {
  sent = code else return
  _ = @step(now, :answer(who, if restart { :restart(sent) } else { :confirm(sent) }))
}

test "a session agrees with a model that looks at every second" (actions: List<Action>) {
  (commands, count) = each(("", 0), (make_safe, 1), (both_commands, 2))
  (typing, typing_seconds) = each(("", 0), (typing_time, 4))
  var session = new_session(commands + typing), now = 0s
  var model = Model { jobs: Job.all[..count], typing_seconds }
  var codes = List.filled(3, List<Code>())

  // Few random runs would get as far as make-ready, a prompt that has just changed or a later
  // stage, so some begin there.
  lead_ins: List<List<Action>> = [
    [],
    [:attend(1, false), :leave(1), :finish(:make_safe, true), :attend(1, true)],
    [:show_prompt(0), :show_prompt(1), :wait(10), :show_prompt(0), :show_prompt(1)],
    [:attend(0, false), :attend(1, false), :request(1), :grant, :request(2)],
    [:attend(0, false), :attend(1, false), :request(2), :grant, :request(1)],
  ]
  for action in lead_ins[each(0..5)] + actions {
    model.act(action)
    match action {
      // The session isn't told, so the next input has to notice what the wait has done.
      :wait(seconds) => {
        now += 1s * seconds
        continue
      }
      :show_prompt(who) => codes[who].push(session.ask(who, now))
      :answer(who, restart) => session.send(who, codes[who].last(), restart, now)
      :attend(who, restart) => {
        codes[who].push(session.ask(who, now))
        session.send(who, codes[who].last(), restart, now)
      }
      :replay(who, which, restart) => if codes[who].size > 1 {
        back = 1 + Int(which) % (codes[who].size - 1)
        session.send(who, codes[who][codes[who].size - 1 - back], restart, now)
      }
      :leave(who) => _ = session.step(now, :answer(who, :leave))
      :request(stage) => _ = session.step(now, :request(stage))
      :grant => for input in [Input.caught_up, :grant] { _ = session.step(now, input) }
      :finish(job, is_success) => {
        _ = session.step(now, :tick)
        _ = session.step(
          now,
          :finished(job, if is_success { :succeeded } else { :failed(:timed_out) }),
        )
      }
    }

    _ = session.step(now, :caught_up)
    model.named = (session.next?.crew else []).map(post => post.person)
    expect session.phase == model.phase and session.stage == model.stage
    expect session.people.map(person => person.confirmed?.seconds()) == model.seen_at
  }
}
