// Decides when the script may run. It knows nothing of pipes, processes or clocks, so its rules can
// be proved. `step` is the only way to change a Session.
import ./crew { Post, Staffing, is_crew }
import ./plan { Job, Plan, Stage }
import ./presence { Answer, Code, Presence }
import ./verdict { Reason, Verdict }

// A start is written to the report before the script is let go. Confirmations that stop being fresh
// meanwhile are good for this much longer, so that an ordinary write doesn't undo the start.
pub const time_to_act = 500ms

// While a stage is restarting its script is still paused, but the line may move.
pub table Phase | is_attended: Bool {
  waiting       | false
  running       | true
  paused        | false
  restarting    | true
  ended         | false
}

pub type LineState = being_made_safe | safe | not_safe(Reason) | being_made_ready | ready

// People and stages are named by their positions in the plan.
pub type Input =
  | tick
  // Like a tick, but every event so far is in the report.
  | caught_up
  | prompt(person: Size, digits: Int)
  | answer(person: Size, Answer)
  | request(stage: Size)
  // The script is being let into the next stage, if its crew is still there.
  | grant
  | interrupt(Cause)
  // A stall, a pause or a kill may have taken seconds since it was called for.
  | starting_make_safe
  | finished(Job, Verdict)
  // The run is over. That's clean if the script exited with 0, or was never launched.
  | end(is_clean: Bool)

pub type Cause = short_of(roles: List<Text>) | suspended | stalled | went_stale | not_ready(Reason)

pub type Event =
  | requested(stage: Size)
  // The report tells of a start beforehand. The stage and its crew take over when it's entered.
  | started(stage: Size, crew: List<Post>)
  | entered(stage: Size, crew: List<Post>)
  | handed_over(crew: List<Post>)
  | lapsed(Cause)
  | restarted(person: Size, crew: List<Post>)
  | line(LineState)
  | ended
  | left(person: Size)
  | aging(person: Size, time_left: Duration)
  | expired(person: Size)
  | reply(person: Size, Reply)

pub type Reply =
  | prompt
  | confirmed
  | wrong_code
  | unreadable
  | not_paused
  | may_not_restart
  | not_safe_yet
  | already_restarting
  | restart_short_of(roles: List<Text>)

// A stage that's waiting to be granted. The current one stays in force meanwhile.
pub data NextStage {
  stage: Size,
  // It has a crew once the report has been told of its start.
  crew: List<Post>? = none,
}

pub type Session {
  pub readonly plan: Plan,
  pub readonly people: List<Presence>,
  pub readonly now: Duration,
  pub readonly phase: Phase = :waiting,
  pub readonly stage: Size = 0,
  pub readonly crew: List<Post> = [],
  pub readonly next: NextStage? = none,
  // It's none while the line is left to the script, and so always if the plan has no make-safe.
  pub readonly line: LineState? = none,
}
  claim @next?.stage != @stage
  claim if @next is some(next) and next.crew is some(posts) {
    next.stage < @plan.stages.size and is_crew(posts, @plan.stages[next.stage].roles, @plan.people)
  }

pub fn Session.new(take plan: Plan, now: Duration) -> Session {
  claim result.phase is :waiting and result.stage == 0 and result.next is none
  claim result.crew.is_empty() and result.line is none
  claim every person in result.people { person.confirmed is none and person.prompt is none }

  people = List.filled(plan.people.size, Presence.new())
  Session { plan, people, now }
}

// Each role of the stage has its own qualified person, whose confirmation is younger than `age`.
pub spec fn Session.is_covered(self, age: Duration) -> Bool {
  @stage < @plan.stages.size
    and is_crew(@crew, @plan.stages[@stage].roles, @plan.people)
    and every post in @crew {
      post.person < @people.size and @people[post.person].confirmed is some(at) and @now - at < age
    }
}

spec fn Session.are_fresh(self, posts: [Post]) -> Bool {
  every post in posts {
    @people.get(post.person)?.confirmed is some(at) and @now - at < @plan.timing.fresh_for
  }
}

pub spec fn Session.is_in_stage_of(self, other: Session) -> Bool {
  @plan == other.plan and @stage == other.stage
}

// This holds between steps.
pub spec fn Session.is_settled(self) -> Bool {
  @is_line_in_step() and (@phase is :running or @next?.crew is none)
}

spec fn Session.is_line_in_step(self) -> Bool {
  match @line {
    none =>
      @phase is :waiting | :running | :ended or (@phase is :paused and @plan.make_safe is none)
    some(:being_made_safe | :safe) => @phase is :paused | :ended and @plan.make_safe is not none
    some(:not_safe(_)) => @phase is :ended and @plan.make_safe is not none
    some(:being_made_ready | :ready) => @phase is :restarting and @plan.make_ready is not none
  }
}

pub spec fn Session.calls_for(self, job: Job) -> Bool {
  @line == if job is :make_safe { LineState.being_made_safe } else { :being_made_ready }
}

// Whether this command has yet to succeed before the script may go on.
spec fn Session.owes(self, job: Job) -> Bool {
  match job {
    :make_safe => @line is some(:being_made_safe | :not_safe(_))
    :make_ready => @plan.make_ready is not none and @line is not none | some(:ready)
  }
}

// The stage was attended, and no longer is. That's a lapse, unless the run has been ended.
spec fn Session.has_halted_since(self, earlier: Session) -> Bool {
  earlier.phase.is_attended and not @phase.is_attended
}

// What a report has to know. The crew is the latest one, even while nobody is attending.
pub spec data Duty { stage: Size, crew: List<Post>, is_attended: Bool }

pub spec fn Session.duty(self) -> Duty {
  Duty { stage: @stage, crew: @crew, is_attended: @phase.is_attended }
}

// What an event tells its reader.
pub spec fn Duty.after(self, event: Event) -> Duty {
  match event {
    :entered(stage, posts) => Duty { stage, crew: posts, is_attended: true }
    :handed_over(posts) | :restarted(_, posts) => Duty { ..self, crew: posts, is_attended: true }
    :lapsed(_) | :ended => Duty { ..self, is_attended: false }
    :requested(_)
      | :started(_, _)
      | :line(_)
      | :left(_)
      | :aging(_, _)
      | :expired(_)
      | :reply(_, _) => self
  }
}

pub spec fn Duty.after_all(self, events: [Event]) -> Duty {
  last = events.last() else return self
  @after_all(events[..events.size - 1]).after(last)
}

// Moves the time on to `now`, takes one input, and returns what happened.
pub fn Session.step(edit self, now: Duration, input: Input) -> List<Event> {
  require now >= @now
  proved require @is_settled()
  claim @now == now and @plan == old @plan and @is_settled()

  // ---- Stages and crews

  // The script and make-ready run only while their stage is covered.
  claim if @phase.is_attended { @is_covered(@plan.timing.lapse_after) }

  // A stage starts only when its whole crew is fresh.
  claim if @phase is :running and old @phase is not :running { @is_covered(@plan.timing.fresh_for) }
  claim if @next?.crew is some(posts) and @next != old @next { @are_fresh(posts) }

  // The stage changes only at a grant, to the one that was asked for and the crew that started it.
  claim if @stage != old @stage {
    input is :grant
      and @phase is :running
      and (old @next)?.stage == @stage
      and (old @next)?.crew == @crew
      and @is_covered(@plan.timing.fresh_for + time_to_act)
  }

  // Only a request makes a stage wait.
  claim if @next?.stage is some(next) { input == :request(next) or (old @next)?.stage == next }

  // No change of stage or crew, and no halt or restart, goes without its event.
  claim (old self).duty().after_all(result) == @duty()

  // ---- Lapses

  // A lapse ends the script if its stage says so, and otherwise pauses it.
  claim if @has_halted_since(old self) and input is not :end(_) {
    if @plan.stages[old @stage].ends_on_lapse { @phase is :ended } else { @phase is :paused }
  }

  // An interruption always halts the script.
  claim if (old @phase).is_attended and input is :interrupt(_) { not @phase.is_attended }

  // No input hides a lapse. If the script runs on, earlier answers covered it until now.
  claim if (old @phase).is_attended and @phase.is_attended {
    any posts: List<Post> {
      Session { ..old self, now, crew: posts }.is_covered(@plan.timing.lapse_after)
    }
  }

  // A crew that's still confirming is never halted, unless one of them leaves, it's interrupted,
  // make-ready fails or the run ends.
  claim if @has_halted_since(old self) {
    input is :interrupt(_) | :end(_)
      or (old @phase is :restarting and input is :finished(:make_ready, :failed(_)))
      or (input is :answer(person, :leave) and any post in old @crew { post.person == person })
      or not Session { ..old self, now }.is_covered(@plan.timing.lapse_after)
  }

  // ---- Restarts, and the end of the run

  // Only a restart resumes a paused script. It has to have a code that's still good, and come from
  // someone who can fill one of the stage's roles.
  claim if old @phase is :paused and @phase is not :paused | :ended {
    @phase.is_attended
      and input is :answer(person, :restart(code))
      and (old @people)[person].good_since(code, now, @plan.timing) is not none
      and any role in @plan.people[person].roles { @plan.stages[old @stage].roles.has(role) }
  }

  // An end is final, and nothing is paused before it has run, or restarted before it's paused.
  claim if old @phase is :ended { @phase is :ended }
  claim if old @phase is :waiting { @phase is :waiting | :running or input is :end(_) }
  claim if old @phase is :running { @phase is not :restarting }
  claim if input is :end(_) { @phase is :ended }
  claim if old @phase is :paused and @phase is :ended {
    input is :end(_) | :finished(:make_safe, :failed(_))
  }

  // ---- Codes and confirmations

  // A right answer in time does count, unless a lapse has come first, or its prompt has been
  // replaced and they have a newer confirmation.
  claim if input is :answer(person, :confirm(code)) | :answer(person, :restart(code))
      and (old @people)[person].good_since(code, now, @plan.timing) is some(issued) {
    @people[person].confirmed == issued
      or @has_halted_since(old self)
      or ((old @people)[person].prompt?.code != code
        and @people[person].confirmed is some(at)
        and at > issued)
  }

  // Attendance is extended only by a person's own answer, with a code that's still good. It dates
  // from that code's prompt, and the code is then spent for good.
  claim @people.size == old @people.size and every index, person in @people {
    was = (old @people)[index]
    person.confirmed is none
      or person.confirmed == was.confirmed
      or (input is :answer(sender, :confirm(code)) | :answer(sender, :restart(code))
        and sender == index
        and person.confirmed == was.good_since(code, now, @plan.timing)
        and person.is_spent(code, @plan.timing))
  }

  // A lapse wipes every confirmation, and every code that was shown before it.
  claim if @has_halted_since(old self) {
    every index, person in @people {
      person.confirmed is none and person.has_spent_all((old @people)[index], @plan.timing)
    }
  }

  // Someone who leaves stops counting at once, and so do their codes.
  claim if input is :answer(person, :leave) {
    @people[person].confirmed is none
      and @people[person].has_spent_all((old @people)[person], @plan.timing)
  }

  // A spent code is never good again.
  claim every index, person in @people {
    every code: Code {
      if (old @people)[index].is_spent(code, @plan.timing) { person.is_spent(code, @plan.timing) }
    }
  }

  // A prompt is never given more time. A new one dates from now, and without a typing time it
  // spends the one before it.
  claim every index, person in @people {
    was = (old @people)[index]
    person.prompt == was.prompt
      or ((if person.prompt is some(open) { open.issued == now })
        and (if was.prompt is some(open) and @plan.timing.typing_time == 0s {
          person.is_spent(open.code, @plan.timing)
        }))
  }

  // Nor is a code that was shown earlier given more time, or a newer date.
  claim every index, person in @people { person.renews_no_code((old @people)[index], @plan.timing) }

  // ---- Make-safe and make-ready

  // After a lapse, the plan's commands are owed. Only a command's success, while it's called for,
  // pays that off. Make-ready waits for make-safe, and the script waits for both.
  claim if @has_halted_since(old self) and input is not :end(_) {
    (@plan.make_safe is none or @calls_for(:make_safe))
      and every job: Job { @owes(job) == (@plan.command(job) is not none) }
  }

  claim every job: Job {
    if (old self).owes(job) and not @owes(job) {
      input == :finished(job, :succeeded) and (old self).calls_for(job)
    }
  }

  claim if @calls_for(:make_ready) { @phase is :restarting and not @owes(:make_safe) }
  claim if @phase is :running { not @owes(:make_safe) and not @owes(:make_ready) }

  // A run that's cut short, or that ends while restarting, doesn't leave the line as it was.
  claim if input is :end(is_clean) and @plan.make_safe is not none {
    if old @phase is :restarting or (old @phase is :running and not is_clean) {
      @calls_for(:make_safe)
    }
  }

  // Make-safe's event comes as it starts.
  claim if input is :starting_make_safe and (old self).calls_for(:make_safe) {
    result.last() == :line(:being_made_safe)
  }

  // Only its verdict ends make-safe, which isn't repeated in one pause. A failure is never
  // forgotten.
  claim if (old self).calls_for(:make_safe) {
    match input {
      :finished(:make_safe, :succeeded) => @line == :safe
      :finished(:make_safe, :failed(reason)) => @line == :not_safe(reason)
      else => @line == old @line
    }
  }

  claim if old @line is some(:safe | :not_safe(_)) and not @phase.is_attended { @line == old @line }

  // Moving the time on may bring a lapse, and so call for make-safe. An input that came before that
  // lapse can't be about this make-safe, so it mustn't count as its start or its verdict.
  was_being_made_safe = @line == :being_made_safe

  // The time comes first, so that an answer that's too late can't hide a lapse.
  var events = @warnings_until(now)
  @now = now
  @keep_covered(edit events)

  match input {
    :tick | :caught_up => {}
    :prompt(person, digits) => {
      @people[person].issue_prompt(digits, now)
      events.push(:reply(person, :prompt))
    }
    :answer(person, :confirm(code)) => if @confirm(person, code, edit events) {
      @show_open_prompt(person, edit events)
    }
    :answer(person, :restart(code)) => if @confirm(person, code, edit events) {
      @restart(person, edit events)
      @show_open_prompt(person, edit events)
    }
    :answer(person, :leave) => {
      if @people[person].confirmed is not none { events.push(:left(person)) }
      @people[person].reset()
      @keep_covered(edit events)
    }
    :answer(person, :repeat_prompt) => events.push(:reply(person, :prompt))
    :answer(person, :unreadable) => events.push(:reply(person, :unreadable))
    :request(stage) => @request(stage, edit events)
    :grant => @enter_next_stage(edit events)
    :interrupt(cause) => if @phase.is_attended { @lapse(cause, edit events) }
    :starting_make_safe => if was_being_made_safe { events.push(:line(:being_made_safe)) }
    :finished(:make_safe, outcome) => if was_being_made_safe { @made_safe(outcome, edit events) }
    :finished(:make_ready, outcome) => @made_ready(outcome, edit events)
    :end(is_clean) => {
      may_be_moving = @phase is :restarting or (@line is none and not is_clean)
      @end(edit events)
      if may_be_moving { @call_for_make_safe() }
    }
  }

  prove (old self).duty().after_all(events) == @duty()

  // A slow write of `the line is ready` may leave the crew stale, so that verdict isn't enough.
  if input is :caught_up | :answer(_, _) { @go_on(edit events) }
  @start_first_stage(edit events)
  @update_next_crew(edit events)
  events
}

pub fn Session.current_stage(self) -> read Stage { @plan.stages[@stage] }

pub fn Session.are_confirmed_within(self, posts: [Post], age: Duration) -> Bool {
  posts.all(post => @people[post.person].is_confirmed_within(age, @now))
}

spec fn Session.expiry_of(self, person: Size) -> Duration? {
  (try (try @people.get(person)).confirmed) + @plan.timing.lapse_after
}

pub spec fn Session.is_next_expiry(self, time: Duration?) -> Bool { @is_first_expiry(@crew, time) }

// While the stage is attended, it's when one of these people runs out, and none of them does
// sooner.
pub spec fn Session.is_first_expiry(self, posts: [Post], time: Duration?) -> Bool {
  expiry = time
    else return not @phase.is_attended or every post in posts { @expiry_of(post.person) is none }

  @phase.is_attended
    and (any post in posts { @expiry_of(post.person) == expiry })
    and every post in posts {
      if @expiry_of(post.person) is some(own) { expiry <= own }
    }
}

// Nobody who is on duty runs out before this time.
pub spec fn Session.crew_lasts_until(self, time: Duration) -> Bool {
  not @phase.is_attended or every post in @crew {
    if @expiry_of(post.person) is some(expiry) { time <= expiry }
  }
}

// The watchdog's deadline comes from this.
pub fn Session.next_expiry(self) -> Duration? {
  claim @is_next_expiry(result)

  // So a script that's halted then has never run with a role uncovered.
  claim if result is some(expiry) and @is_covered(@plan.timing.lapse_after) {
    every later: Duration {
      if @now <= later < expiry {
        Session { ..self, now: later }.is_covered(@plan.timing.lapse_after)
      }
    }
  }

  @first_expiry(@crew)
}

pub fn Session.both_crews(self) -> List<Post> { @crew + (@next?.crew else []) }

pub fn Session.first_expiry(self, posts: [Post]) -> Duration? {
  claim @is_first_expiry(posts, result)

  if not @phase.is_attended { return none }
  oldest = try posts.filter_map(post => @people[post.person].confirmed).min()
  oldest + @plan.timing.lapse_after
}

// Returns a warning for each confirmation that passes one of the plan's ages on the way to `later`.
fn Session.warnings_until(self, later: Duration) -> List<Event> {
  claim @duty().after_all(result) == @duty()

  timing = @plan.timing
  var events = List<Event>()
  for index, person in @people {
    at = person.confirmed else continue
    if @now - at < timing.lapse_after <= later - at {
      events.push(:expired(index))
    } else if @now - at < timing.warn_after <= later - at {
      events.push(:aging(index, at + timing.lapse_after - later))
    }
  }

  events
}

// Looks for a crew among the people whose confirmations are younger than `age`.
fn Session.staff(self, stage: Size, age: Duration) -> Staffing {
  claim if result is :complete(found) {
    stage < @plan.stages.size
      and is_crew(found, @plan.stages[stage].roles, @plan.people)
      and every post in found {
        post.person < @people.size and @people[post.person].is_confirmed_within(age, @now)
      }
  }

  claim if stage == @stage and @is_covered(age) { result == :complete(@crew) }

  var candidates = List<Size>()
  for index, person in @people {
    invariant every earlier in 0..index {
      candidates.has(earlier) == @people[earlier].is_confirmed_within(age, @now)
    }

    if person.is_confirmed_within(age, @now) { candidates.push(index) }
  }

  // Whoever confirmed last has the most time left, so they're the first choice for a free role.
  by_recency = candidates.sorted_by(index => -(@people[index].confirmed else 0s))
  crew.choose(@plan.stages[stage].roles, @plan.people, by_recency, @crew)
}

fn Session.keep_covered(edit self, edit events: List<Event>) {
  claim if @phase.is_attended { @is_covered(@plan.timing.lapse_after) }

  claim if (old self).is_covered(@plan.timing.lapse_after) { self == old self }

  if not @phase.is_attended { return }
  match @staff(@stage, @plan.timing.lapse_after) {
    :complete(found) => @hand_over(found, edit events)
    :short_of(roles) => @lapse(:short_of(roles), edit events)
  }
}

fn Session.hand_over(edit self, take posts: List<Post>, edit events: List<Event>) {
  if posts == @crew { return }
  @crew = posts
  events.push(:handed_over(posts))
}

spec fn Session.has_reset(self, earlier: [Presence]) -> Bool {
  @people.size == earlier.size and every index, person in @people {
    person.confirmed is none
      and person.prompt is none
      and person.has_spent_all(earlier[index], @plan.timing)
  }
}

// Nothing that was answered or shown before a lapse counts after it.
fn Session.lapse(edit self, cause: Cause, edit events: List<Event>) {
  claim @stage < @plan.stages.size
  claim if @current_stage().ends_on_lapse { @phase is :ended } else { @phase is :paused }
  claim self == Session { ..old self, phase: @phase, people: @people, line: @line }
  claim if @plan.make_safe is none { @line == old @line } else { @line == :being_made_safe }
  claim @has_reset(old @people) and events == old events + [:lapsed(cause)]

  @phase = if @current_stage().ends_on_lapse { :ended } else { :paused }
  for edit person in @people { person.reset() }
  events.push(:lapsed(cause))
  @call_for_make_safe()
}

// Nobody has to attend after this, so no confirmation is left to draw a warning.
fn Session.end(edit self, edit events: List<Event>) {
  claim self == Session { ..old self, phase: :ended, people: @people }
  claim @has_reset(old @people) and events == old events + [:ended]

  @phase = :ended
  for edit person in @people { person.reset() }
  events.push(:ended)
}

fn Session.call_for_make_safe(edit self) {
  if @plan.make_safe is not none { @line = :being_made_safe }
}

fn Session.made_safe(edit self, outcome: Verdict, edit events: List<Event>) {
  match outcome {
    :succeeded => @set_line(:safe, edit events)
    :failed(reason) => {
      @set_line(:not_safe(reason), edit events)
      @end(edit events)
    }
  }
}

fn Session.made_ready(edit self, outcome: Verdict, edit events: List<Event>) {
  if @line != :being_made_ready { return }
  match outcome {
    :succeeded => @set_line(:ready, edit events)
    :failed(reason) => @lapse(:not_ready(reason), edit events)
  }
}

fn Session.go_on(edit self, edit events: List<Event>) {
  if @line != :ready { return }
  :complete(found) = @staff(@stage, @plan.timing.fresh_for) else return
  @hand_over(found, edit events)
  (@phase, @line) = (:running, none)
}

fn Session.set_line(edit self, state: LineState, edit events: List<Event>) {
  @line = state
  events.push(:line(state))
}

fn Session.confirm(edit self, person: Size, code: Code, edit events: List<Event>) -> Bool {
  is_right = @people[person].confirm(code, @now, @plan.timing)
  events.push(:reply(person, if is_right { :confirmed } else { :wrong_code }))
  is_right
}

// An answer with the earlier code leaves the newer prompt open.
fn Session.show_open_prompt(self, person: Size, edit events: List<Event>) {
  claim every duty: Duty { duty.after_all(events) == duty.after_all(old events) }

  if @people[person].prompt is not none { events.push(:reply(person, :prompt)) }
}

// A restart that's refused isn't remembered, or a later confirmation would resume the script.
fn Session.restart(edit self, person: Size, edit events: List<Event>) {
  claim self == old self
    or (old @phase is :paused
      and (any role in @plan.people[person].roles { @current_stage().roles.has(role) })
      and self == Session { ..old self, phase: @phase, crew: @crew, line: @line }
      and @phase.is_attended
      and @is_covered(@plan.timing.fresh_for))

  if @refusal_to_restart(person) is some(refusal) { return events.push(:reply(person, refusal)) }
  match @staff(@stage, @plan.timing.fresh_for) {
    :short_of(roles) => events.push(:reply(person, :restart_short_of(roles)))
    :complete(found) => {
      @crew = found
      events.push(:restarted(person, found))
      if @plan.make_ready is none {
        (@phase, @line) = (:running, none)
      } else {
        @phase = :restarting
        @set_line(:being_made_ready, edit events)
      }
    }
  }
}

fn Session.refusal_to_restart(self, person: Size) -> Reply? {
  if @line == :being_made_safe { return :not_safe_yet }
  if @phase is :restarting { return :already_restarting }
  if @phase is not :paused { return :not_paused }
  has_role = @plan.people[person].roles.any(role => @current_stage().roles.has(role))
  if has_role { none } else { :may_not_restart }
}

// The script is launched in the first stage, so asking for the current one changes nothing.
fn Session.request(edit self, stage: Size, edit events: List<Event>) {
  if stage == @stage { return }
  @next = NextStage { stage }
  events.push(:requested(stage))
}

fn Session.start_first_stage(edit self, edit events: List<Event>) {
  if @phase is not :waiting { return }
  :complete(found) = @staff(@stage, @plan.timing.fresh_for) else return
  (@phase, @crew) = (:running, found)
  events.push(:started(@stage, found))
  events.push(:entered(@stage, found))
}

fn Session.can_take_over(self, posts: [Post]) -> Bool {
  age = min(@plan.timing.fresh_for + time_to_act, @plan.timing.lapse_after)
  @phase is :running and @are_confirmed_within(posts, age)
}

// The next stage starts once it has a fresh crew, and goes back to waiting if they can't take over.
fn Session.update_next_crew(edit self, edit events: List<Event>) {
  claim identical(self, Session { ..old self, next: @next }) and @next?.stage == (old @next)?.stage
  claim every duty: Duty { duty.after_all(events) == duty.after_all(old events) }
  claim if @next?.crew is some(posts) and @next != old @next { @are_fresh(posts) }

  stage = @next?.stage else return
  if @next?.crew is some(posts) {
    if @can_take_over(posts) { return }
    @next = NextStage { stage }
    events.push(:requested(stage))
  }

  if @phase is :running and @staff(stage, @plan.timing.fresh_for) is :complete(found) {
    @next = NextStage { stage, crew: found }
    events.push(:started(stage, found))
  }
}

fn Session.enter_next_stage(edit self, edit events: List<Event>) {
  some(NextStage { stage, crew: some(posts) }) = @next else return
  if not @can_take_over(posts) { return }
  (@stage, @crew, @next) = (stage, copy posts, none)
  events.push(:entered(stage, @crew))
}
