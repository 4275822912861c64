// The event loop. It tells the Session what has happened, and makes the script do as it decides.
part tending

import error
import exec
import io
import printf
import sockets
import tasks
import unix
import ./boot_clock { tick }
import ./coverage { Coverage }
import ./crew { Post }
import ./desk { Desk }
import ./errand { Errand }
import ./journal { Journal }
import ./killing { Survivors }
import ./lines { Line }
import ./lookout { Lookout }
import ./plan { Job, Plan, Stage }
import ./presence
import ./replies
import ./report { Report }
import ./script { Script }
import ./session { Event, Input, Session, time_to_act }
import ./stops
import ./verdict { Verdict }
import ./watchdog { Watchdog }

// The watchdog's deadline while the script is paused. It leaves room for a slow search of /proc,
// since a watchdog that steps in needlessly may undo a restart.
const time_to_stop_again = 1500ms

const stop_warning = "warning: part of the script is stopped; it may have tried to use the terminal"

pub type Outcome =
  | exited(Int)
  | killed(Int)
  | lapsed
  | make_safe_failed
  | unknown_stage(Text)
  | signaled(unix.SignalKind)
  | cannot_start(Text)
  | broken(Text)

pub fn Outcome.describe(self) -> Text {
  match self {
    :exited(code) => "the script exited with code {code}"
    :killed(signal) => "the script was killed by signal {signal}"
    :lapsed => "the script was ended by a lapse"
    :make_safe_failed => "make-safe failed"
    :unknown_stage(name) => "the script asked for a stage that isn't in the plan: {name}"
    :signaled(signal) => "stopped by signal {signal.number}"
    :cannot_start(reason) => "the script can't be run: {reason}"
    :broken(reason) => "an error: {reason}"
  }
}

type Runner {
  session: Session,
  report: Report,
  journal: Journal,
  folder: Path,
  desks: List<Desk>,
  script: Script? = none,
  watchdog: Watchdog? = none,
  lookout: Lookout = Lookout.new(),
  // There's room for just one, so make-safe and make-ready can't overlap.
  errand: Errand? = none,
  // Make-ready has its own, since the script's has to keep that paused meanwhile.
  ready_watchdog: Watchdog? = none,
  // Only make-safe may be started beside these.
  survivors: Survivors = Survivors.new(),
  // The stage that the script is waiting to be granted.
  asked: Size? = none,
}
  claim @script is none or @watchdog is not none

  claim if @script?.last_stopped is some(at) { at <= @session.now }

  claim @session.next is none or @session.next?.stage == @asked
  claim @session.is_settled()
  claim if @session.phase.is_attended { @session.is_covered(@session.plan.timing.lapse_after) }
  claim if @errand?.job == :make_safe { @session.calls_for(:make_safe) }
  claim if @errand?.job == :make_ready { @ready_watchdog is not none }

  // The report always has the session's stage and crew, and knows whether that crew is attending.
  claim @report.coverage.duty() == @session.duty()

pub spec fn may_run() -> Bool {
  last Session.step(decided, _, _) returned _ and decided.phase is :running
}

pub spec fn is_called_for(job: Job) -> Bool {
  last Session.step(decided, _, _) returned _ and decided.calls_for(job)
}

spec fn is_due_make_safe(job: Job) -> Bool {
  job is :make_safe and is_called_for(job) and Script.pause never failed
}

spec fn is_crew_fresh(decided: Session) -> Bool {
  every post in decided.crew {
    decided.people.get(post.person)?.confirmed is some(at)
      and decided.now - at < decided.plan.timing.fresh_for + time_to_act
  }
}

pub spec fn has_fresh_crew() -> Bool {
  last Session.step(decided, _, _) returned _ and is_crew_fresh(decided)
}

// The script is launched in the first stage, and after that it's in the one that it was last
// granted.
spec fn is_script_in(stages: [Stage], stage: Size) -> Bool {
  (stage == 0 and Script.grant never called)
    or (last Script.grant(_, name) returned _ and stages.get(stage)?.name == name)
}

pub spec fn stays_in_its_stage() -> Bool {
  last Session.step(decided, _, _) returned _ and is_script_in(decided.plan.stages, decided.stage)
}

// Signals, answers and the time have all been looked at since the report was last waited for.
spec fn Runner.has_listened(self) -> Bool {
  after io.append_lines(_, _, _, _) returned _ { Session.step called and @has_looked_for_input() }
}

spec fn Runner.has_looked_for_input(self) -> Bool {
  sockets.SignalQueue.next called and (@desks.is_empty() or Desk.receive called)
}

// The session is as its latest step left it.
spec fn Runner.is_current(self) -> Bool {
  last Session.step(decided, _, _) returned _ and identical(decided, @session)
}

// The session is as it was, or else as a step left it at a time that was read from the clock.
spec fn Runner.has_only_stepped(self, earlier: Session) -> Bool {
  (Session.step never called and identical(@session, earlier))
    or (@is_current() and any boot_clock.now returned time { @session.now == time })
}

spec fn Runner.remembers_request(self) -> Bool {
  if @asked is some(stage) {
    stage < @session.plan.stages.size
      and last Plan.find_stage(_, name) returned _
      and @session.plan.stages[stage].name == name
  }
}

// While the script may run, the watchdog has the crew's deadline. Otherwise the script is paused,
// and the watchdog is ready to stop it again in a moment.
spec fn Runner.is_guarded(self) -> Bool {
  if @session.phase is :running {
    if @watchdog is some(watching) { @session.is_next_expiry(watching.deadline) }
  } else if @script is some(started) {
    started.is_paused()
      and if @watchdog is some(watching) {
        watching.deadline is some(at) and at <= @session.now + time_to_stop_again
      }
  }
}

pub fn run(plan: Plan, folder: Path, command: Command, signals: sockets.SignalQueue) -> Outcome {
  now = boot_clock.now()
  var runner = Runner {
    session: Session.new(plan, now),
    report: Report.new(plan, Clock.now() - now),
    journal: Journal.open("{folder}/report.txt"),
    folder,
    desks: plan.people.map(person => Desk.open(folder, person.name)),
  }

  words = printf.replace_control_chars(command.words().join(" "))
  runner.journal.announce(runner.desks, runner.report.line(now, "run began: {words}"))
  runner.journal.announce(runner.desks, runner.report.record(now, :requested(0)))

  outcome = runner.supervise(command, signals) catch e {
    match e {
      script.CannotStart(failure) => Outcome.cannot_start(failure.reason)
      io.Error(failure) => :broken(failure.unquoted())
      error.Error(failure) => :broken("{failure}")
    }
  }

  runner.finish(outcome)
  if runner.session.line is some(:not_safe(_)) { :make_safe_failed } else { outcome }
}

fn Runner.finish(edit self, outcome: Outcome) {
  // However the run ended, the report is brought up to a time that was read afterward.
  claim before Report.finish(_, end, _) {
    (any boot_clock.now returned time { end == time })
      and last Session.step(decided, _, _) returned _
      and decided.now == end
  }

  claim @session.is_in_stage_of(old @session)

  // The last line waits for make-safe.
  claim before Report.finish(_, _, _) { not is_called_for(:make_safe) }

  // Everyone is shown the news that's left, whether or not the report takes it.
  claim any Journal.show(_, _, shown) returned _ { shown.starts_with(@journal.news) }

  now = boot_clock.now()
  @stop_making_ready()
  is_gone = @script?.kill(@survivors) else true

  // A launch begins with the watchdog, and may fail after the script has begun to run.
  was_launched = @watchdog is not none and outcome is not :cannot_start(_)

  // The watchdogs go too, since a keeper's pid may now pass to another process.
  has_stalled = @has_stalled() catch _ { false }
  (@script, @watchdog, @ready_watchdog) = (none, none, none)
  _ = @step_through_expiries(now, if has_stalled { :interrupt(:stalled) } else { :tick })
  if not is_gone { @warn_of_survivors("the script") }
  _ = @step_through_expiries(now, :end(is_clean: outcome is :exited(0) or not was_launched))
  @wait_for_make_safe()
  @journal.close(@desks, "{@report.finish(@session.now, outcome.describe())}\n")
}

// Each round listens, decides, and then lets go of what may run. Halting doesn't wait for its turn,
// since `act_on` does it at every input.
fn Runner.supervise(edit self, command: Command, signals: sockets.SignalQueue) -> Outcome {
  proved require @asked is none and @session.stage == 0 and @session.next is none

  // The session is in the stage that the script was last granted, however this ends. No step
  // changes that, so each lapse and each command goes by it.
  claim before Runner.wait(runner) {
    is_script_in(runner.session.plan.stages, runner.session.stage)
  }

  claim is_script_in(@session.plan.stages, @session.stage)

  // The script is guarded before anything that could take long, and one that's ended isn't kept.
  claim never uses Journal.announce except [Runner.publish]
  claim before Runner.publish(runner, _) { runner.is_guarded() }
  claim before Runner.wait(runner) { runner.is_guarded() and runner.session.phase is not :ended }

  // The script is let go only once the news is in the report, and whatever came during that write,
  // such as a `leave` or a Ctrl-C, has been heard.
  claim before Runner.release(runner, _) { not runner.journal.has_news() and runner.has_listened() }
  claim before Runner.grant(runner) { not runner.journal.has_news() and runner.has_listened() }

  // So is make-ready.
  claim before Runner.start_making_ready(runner) {
    not runner.journal.has_news() and runner.has_listened()
  }

  // No write or wait holds up make-safe, or leaves make-ready unattended.
  claim before Runner.publish(runner, _) { runner.is_tended() }
  claim before Runner.wait(runner) { runner.is_tended() }

  // The script and the commands take turns.
  claim before Runner.release(runner, _) { runner.errand is none }
  claim before Errand.start(_, _, _, _) { Script.pause never failed }
  claim before Errand.start(job, _, _, _) {
    is_called_for(job) and (job is :make_safe or has_fresh_crew())
  }

  // Nobody can hold up the loop by not reading what it writes.
  claim never uses Stderr
  claim never uses Stdout
  claim never uses Net.write except [Net.write_some]

  // Nor can a search for stopped processes, which is left to the lookout.
  claim never uses stops.find_below

  // Whenever the loop waits, it has acted on all that it has received from the lookout.
  claim before Runner.wait(runner) { runner.lookout.unweighed.is_empty() }

  // The run doesn't go on after a pause has failed.
  claim before Runner.wait(_) { Script.pause never failed }

  loop {
    invariant Script.pause never failed
    invariant @remembers_request()
    invariant is_script_in(@session.plan.stages, @session.stage)

    @journal.begin_round()
    if @listen(signals) is some(outcome) { return outcome }
    if @decide() is some(outcome) { return outcome }

    // A write may be slow, so listen again before acting on what was decided before it.
    if @journal.has_written { continue }
    if @journal.has_news() {
      _ = tasks.sleep(tick)  // The report is locked.
      continue
    }

    prove @is_guarded() and @session.is_settled()
    if @is_about_to_start() and @has_gone_stale() {
      @act_on(:interrupt(:went_stale))
      continue
    }

    prove if @is_about_to_start() { has_fresh_crew() }
    @let_go(command)
    @journal.update_screen()
    @wait()
  }
}

// Gives the session all that has come since the last round. Returns an outcome if a signal or a
// request ends the run.
fn Runner.listen(edit self, signals: sockets.SignalQueue) -> Outcome? {
  claim if succeeds { Script.pause never failed }
  claim @session.is_in_stage_of(old @session)
  claim @journal.has_noted_writes(old @journal)
  claim before Errand.start(job, _, _, _) { is_due_make_safe(job) }
  claim if succeeds and result is none { @has_looked_for_input() }
  claim if succeeds and result is none {
    @remembers_request() or (@asked == old @asked and Plan.find_stage never called)
  }

  if signals.next(wait: 0s) is some(signal) {
    // Ctrl-Z would suspend the wrapper alone, so it pauses the script instead.
    if signal is not :tstp { return :signaled(signal) }
    @act_on(:interrupt(:suspended))
  }

  // This comes before the watchdog's alarms are read, so that its pause isn't taken for a stop.
  @lookout.receive()
  if @has_stalled() { @act_on(:interrupt(:stalled)) }

  // In this order, a restart that was sent too early isn't saved by the wrapper's being slow.
  @hear_people()
  @hear_verdict()
  if @next_request() is some(line) {
    name = stage_name(line)
    stage = @session.plan.find_stage(name) else return :unknown_stage(name)
    @asked = stage
    @act_on(:request(stage))
  }

  none
}

// Has the session decide what may run now. Returns an outcome if the run is over.
fn Runner.decide(edit self) -> Outcome? {
  claim @is_current()

  @act_on(if @journal.has_written or @journal.has_news() { :tick } else { :caught_up })
  if @session.phase is not :ended { return @script_outcome() }
  if @session.current_stage().ends_on_lapse { :lapsed } else { :make_safe_failed }
}

// Starts make-ready, or lets the script go on, if that's what was decided.
fn Runner.let_go(edit self, command: Command) {
  proved require @is_guarded()

  if @is_make_ready_due() {
    @start_making_ready()
  } else if @session.phase is :running {
    @release(command)
    @grant()
    if @script?.keeper is some(keeper) { @lookout.keep_looking(keeper, @session.now) }
    @warn_of_stops()
  }
}

fn Runner.has_stalled(self) -> Bool {
  // While a stage is restarting, its script is meant to be stopped, so those alarms are dropped.
  has_stopped_script = @watchdog is some(watching) and watching.has_acted()
  if @session.phase is not :restarting { return has_stopped_script }
  @ready_watchdog is some(watching) and watching.has_acted()
}

fn Runner.hear_people(edit self) {
  claim if succeeds { @desks.is_empty() or Desk.receive called }
  claim @session.is_in_stage_of(old @session) and @asked == old @asked
  claim @journal.has_noted_writes(old @journal)
  claim if succeeds { Script.pause never failed }
  claim before Errand.start(job, _, _, _) { is_due_make_safe(job) }
  claim @has_only_stepped(old @session)

  // A prompt doesn't change early, so each typing time is over before the next begins.
  claim before Runner.act_on(runner, input) {
    if input is :prompt(person, _) and runner.session.people.get(person)?.prompt is some(open) {
      runner.session.now - open.issued >= runner.session.plan.timing.prompt_every
    }
  }

  for person in 0..@desks.size {
    for answer in @desks[person].receive() { @act_on(:answer(person, answer)) }

    // A prompt says how things stand, so it waits a moment for a grant that's about to be sent.
    if @session.next?.crew is not none and not @journal.has_news() { continue }
    if not @session.people[person].has_open_prompt(@session.now, @session.plan.timing) {
      @act_on(:prompt(person, Random.below(presence.digits_limit)))
    }
  }
}

fn stage_name(line: Line) -> Text {
  match line {
    :whole(bytes) => printf.replace_control_chars(bytes.trim().utf8_lossy())
    :too_long => "(a very long name)"
  }
}

fn Runner.takes_requests(self) -> Bool { @session.phase is :running and @asked is none }

fn Runner.next_request(edit self) -> Line? {
  claim if result is not none { @asked is none and @session.next is none }

  if @takes_requests() and edit @script is some(started) { started.next_request() } else { none }
}

fn Runner.script_outcome(self) -> Outcome? {
  match try (try @script).ending() {
    :exited(code) => :exited(code)
    :killed(signal) => :killed(signal)
    :gone | :timed_out => :broken("the script's exit status was lost")
  }
}

// Tells the session, and then does what can't wait: it halts whatever may not run, starts a
// make-safe that's due, and publishes the events. It never lets anything else go.
fn Runner.act_on(edit self, input: Input) {
  proved require @can_take(input) and input is not :grant
  claim if succeeds { @is_guarded() and @is_tended() and Script.pause never failed }

  claim @is_current()
  claim before Session.step(_, _, given) { given == input or given is :tick | :starting_make_safe }
  claim before Errand.start(job, _, _, _) { is_due_make_safe(job) }

  // The report's line for make-safe is dated as it starts.
  claim before Errand.start(_, _, _, _) { is_make_safe_dated() }

  claim if succeeds and @session.plan.make_safe is none { not @journal.has_news() }
  claim @session.is_in_stage_of(old @session) and @asked == old @asked
  claim @journal.has_noted_writes(old @journal)

  // A pause is never taken for a stop, and after it the warning can come again.
  claim if succeeds and @session.phase is not :running { @lookout.is_off_duty() }

  // The session is brought up to a time that was just read, and from the clock that can't be set.
  claim any boot_clock.now returned time { @session.now == time }

  // The events are recorded at once, so that the report has them even if what follows fails.
  now = boot_clock.now()
  events = @step_through_expiries(now, input)

  // These come before anything is written, since a write may be slow or fail. Even while the script
  // runs on, a new crew may have less time left than the old one.
  if @session.line != :being_made_ready {
    @stop_making_ready()
    @ready_watchdog = none
  }

  if @session.phase is not :running and edit @script is some(started) { started.pause(now) }
  @update_watchdogs()
  if @session.phase is not :running { @lookout = Lookout.new() }
  if @session.line == :being_made_safe and @errand is none { @start_making_safe() }
  prove @is_guarded()

  @publish(events)
}

// Brings the session up to `now`, and gives it the input. It acts on none of the events.
fn Runner.step_through_expiries(edit self, now: Duration, input: Input) -> List<Event> {
  proved require @can_take(input) and input is not :grant
  claim @is_current() and @session.now == now and @session.is_in_stage_of(old @session)
  claim before Session.step(_, _, given) { given == input or given is :tick }

  // Each expiry is dealt with at its own time, so a late look doesn't add to anyone's coverage.
  claim before Runner.step_once(runner, time, _) { runner.session.crew_lasts_until(time) }

  var events = List<Event>()
  while @session.next_expiry() is some(expiry) and expiry < now {
    events += @step_once(expiry, :tick)
  }

  events + @step_once(now, input)
}

// The only call of `Session.step`, so every event reaches the report and the journal.
fn Runner.step_once(edit self, now: Duration, input: Input) -> List<Event> {
  proved require @can_take(input)
  claim before Coverage.record(_, time, _) { time == now }

  events = @session.step(now, input)
  @journal.add(@report.record_all(now, events))
  events
}

// Whether the script is about to be launched or continued, or make-ready to be started.
fn Runner.is_about_to_start(self) -> Bool {
  is_under_way = @script is some(started) and not started.is_paused()
  (@session.phase is :running or @is_make_ready_due()) and not is_under_way
}

fn Runner.has_gone_stale(self) -> Bool {
  claim result or is_crew_fresh(@session)

  not @session.are_confirmed_within(@session.crew, @session.plan.timing.fresh_for + time_to_act)
}

spec fn has_armed_watchdog(decided: Session, posts: [Post]) -> Bool {
  last Watchdog.set_deadline(_, deadline) returned _ and decided.is_first_expiry(posts, deadline)
}

fn Runner.release(edit self, command: Command) {
  proved require @session.phase is :running
  claim if succeeds and @session.phase is :running { @is_guarded() }

  // The wrapper can be stopped at any point, so the watchdog has the crew's deadline before the
  // script is let go in any way.
  claim before Script.start(_) { has_armed_watchdog(old @session, old @session.crew) }
  claim before Script.resume(_) { has_armed_watchdog(old @session, old @session.crew) }

  // A script that's already under way is left alone.
  claim before Script.start(_) { old @script is none and Session.step never called }
  claim before ProcessControl.signal_exact(_, _, _) {
    (old self).is_about_to_start() and Session.step never called
  }

  if @watchdog is none { @watchdog = Watchdog.start() }
  @update_watchdogs()
  if @script is none {
    @script = Script.start(command)
    if @script?.keeper is some(keeper) and @watchdog is some(watching) {
      watching.set_keeper(keeper)
    }
  }

  edit started = @script else panic("the script was just started")
  started.resume()
}

fn Runner.grant(edit self) {
  proved require @session.phase is :running and @is_guarded()
  claim @session.phase is :running and @session.plan == old @session.plan
  claim if succeeds { @is_guarded() }

  // The watchdog's deadline holds on both sides of the grant.
  claim before Script.grant(_, _) {
    has_armed_watchdog(old @session, (old @session).both_crews())
  }

  // A script that's waiting for the stage that's now in force is granted it, and just once.
  claim if succeeds {
    Script.grant.calls.size == if old @asked == @session.stage { 1 } else { 0 }
      and @asked == if old @asked == @session.stage { none } else { old @asked }
  }

  claim before Script.grant(_, name) {
    may_run()
      and last Session.step(decided, _, _) returned _
      and decided.plan == old @session.plan
      and old @asked == decided.stage
      and decided.plan.stages.get(decided.stage)?.name == name
      and (has_fresh_crew() or decided.stage == old @session.stage)
      and Script.grant never called
  }

  // Even if this fails, the stage changes only with a grant.
  claim (@session.stage == old @session.stage and Script.grant never called)
    or (last Script.grant(_, name) returned _
      and @session.plan.stages.get(@session.stage)?.name == name)

  if @session.next?.crew is none and @asked != @session.stage { return }
  deadline = @session.first_expiry(@session.both_crews())
  if edit @watchdog is some(watching) { watching.set_deadline(deadline) }
  _ = @step_once(@session.now, :grant)
  if @asked == @session.stage {
    edit started = @script else panic("only a script can ask for a stage")
    started.grant(@session.current_stage().name)
    @asked = none
  }

  @update_watchdogs()
}

fn Runner.warn_of_stops(edit self) {
  proved require @session.phase is :running
  claim @lookout.unweighed.is_empty()

  // If there was no stoppage, the crew is shown a warning exactly if a lasting stop has been found.
  claim if old @lookout.stoppage is :clear {
    Journal.show.calls.size == if (old @lookout.unweighed).has(:lasting_stop) { 1 } else { 0 }
  }

  // It's only a warning. It can't end the run, change attendance, or signal the script.
  claim succeeds
  claim identical(self, Runner { ..old self, lookout: @lookout, journal: @journal })
  claim @journal.has_same_news(old @journal)
  claim never uses ProcessControl
  claim never uses Exec.signal

  // Waiting for the report's lock, or for a sync, would leave an answer or a `leave` unheard.
  claim before io.open_appender(_, _, wait, _) { wait == 0s }
  claim never uses files except [io.open_appender, io.Appender.add]

  if @lookout.weigh() {
    @journal.warn(@desks, @report.line(@session.now, stop_warning))
  } else {
    @journal.try_to_write_warnings()
  }
}

fn Runner.update_watchdogs(edit self) {
  deadline = if @session.phase is :running {
    @session.next_expiry()
  } else {
    @script?.last_stopped.map(at => at + time_to_stop_again)
  }

  if edit @ready_watchdog is some(watching) { watching.set_deadline(@session.next_expiry()) }
  if edit @watchdog is some(watching) { watching.set_deadline(deadline) }
}

fn Runner.publish(edit self, events: [Event]) {
  claim identical(self, Runner { ..old self, journal: @journal })
  claim @journal.news == old @journal.news or io.append_lines returned _

  // Make-safe may fall due at any moment, so then the loop tries again in place of waiting here.
  claim before Journal.announce(_, _, _, wait) { wait == 0s or old @session.plan.make_safe is none }

  @journal.publish(@desks, @session.now, can_wait: @session.plan.make_safe is none)
  for event in events {
    if event is :reply(person, reply) { @reply(person, reply) }
    if event is :aging(person, _) { @reply(person, :prompt) }
  }
}

fn Runner.reply(self, person: Size, reply: session.Reply) {
  @desks[person].say(replies.text(@session, @lookout.stoppage, person, reply))
}

fn Runner.wait(self) {
  var targets = @desks.map(each_desk => each_desk.awaited())
  if @takes_requests() and @script?.awaited() is some(requests) { targets.push(requests) }
  limit = if @session.next_expiry() is some(expiry) {
    min(expiry - boot_clock.now(), tick)
  } else {
    tick
  }

  boot_clock.wait_for_any(targets, limit)
}
