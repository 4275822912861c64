// Runs the plan's make-safe and make-ready when the Session calls for them.
part of runner

// Make-safe is under way if it's called for. Make-ready is under way only if it's called for, and
// then its watchdog has the crew's deadline.
spec fn Runner.is_tended(self) -> Bool {
  current = @errand else return not @session.calls_for(:make_safe)
  @session.calls_for(current.job) and (current.job is :make_safe or @is_make_ready_watched())
}

spec fn Runner.is_make_ready_watched(self) -> Bool {
  @ready_watchdog is some(watching) and @session.is_next_expiry(watching.deadline)
}

// The session hears that a command has finished only once its processes have been killed, and
// of a request only once that has been noted.
spec fn Runner.can_take(self, input: Input) -> Bool {
  match input {
    :finished(_, _) => @errand is none
    :request(stage) => @asked == stage
    else => true
  }
}

spec fn Runner.may_start(self, job: Job) -> Bool {
  @session.calls_for(job)
    and @errand is none
    and if @script is some(started) { started.is_paused() }
}

fn Runner.start_errand(edit self, job: Job) {
  proved require @may_start(job) and (job is :make_safe or @is_make_ready_watched())
  claim Errand.start called
  claim before Errand.start(started, command, stage, _) {
    started == job
      and (old @session.plan).command(job) == command
      and (old @session.plan.stages).get(old @session.stage)?.name == stage
  }

  command = @session.plan.command(job) else panic("the session only asks for the plan's commands")
  @errand = Errand.start(job, command, @session.current_stage().name, @folder)
}

// Returns whether all its processes were seen to end.
fn Runner.stop_errand(edit self) -> Bool {
  claim @errand is none

  stopped = @errand.take() else return true
  is_gone = stopped.kill(@survivors)
  if not is_gone { @warn_of_survivors(stopped.job.title) }
  is_gone
}

fn Runner.warn_of_survivors(edit self, owner: Str) {
  @survivors.note_unfinished_kill()
  warning = "WARNING: some of {owner}'s processes may still be running"
  @journal.add(@report.line(@session.now, warning))
}

// A pause and a kill both read the clock, so neither has come since.
spec fn is_make_safe_dated() -> Bool {
  last Report.line(_, date, message) returned _
    and message == report.line_status(:being_made_safe)
    and last boot_clock.now returned time
    and date == time
}

fn Runner.start_making_safe(edit self) {
  proved require @may_start(:make_safe)
  claim @is_current() and any boot_clock.now returned time { @session.now == time }
  claim @session.is_in_stage_of(old @session) and @asked == old @asked
  claim @is_tended() and if (old self).is_guarded() { @is_guarded() }
  claim before Errand.start(job, _, _, _) { is_due_make_safe(job) and is_make_safe_dated() }

  _ = @step_once(boot_clock.now(), :starting_make_safe)
  @start_errand(:make_safe)
}

fn Runner.is_make_ready_due(self) -> Bool { @session.line == :being_made_ready and @errand is none }

fn Runner.start_making_ready(edit self) {
  proved require @may_start(:make_ready)
  claim if succeeds { @is_guarded() and @is_tended() }

  @ready_watchdog = Watchdog.start()
  @update_watchdogs()
  @start_errand(:make_ready)
  if @errand?.find_keeper() is some(keeper) and @ready_watchdog is some(watching) {
    watching.set_keeper(keeper)
  }
}

fn Runner.stop_making_ready(edit self) {
  if @errand?.job == :make_ready { _ = @stop_errand() }
}

fn Runner.hear_verdict(edit self) {
  claim if succeeds { Script.pause never failed }
  claim before Errand.start(job, _, _, _) { is_due_make_safe(job) }
  claim @session.is_in_stage_of(old @session) and @asked == old @asked
  claim @journal.has_noted_writes(old @journal)
  claim @has_only_stepped(old @session)

  // Once a process has outlived its kill, the line is never taken to be safe or ready. So the
  // session calls for neither make-ready nor the script again.
  claim before Runner.act_on(_, input) {
    if input is :finished(_, :succeeded) {
      not old @survivors.have_been_left and Errand.kill returned true
    }
  }

  if @survivors.have_been_left and edit @errand is some(working) { working.update_bystanders() }
  current = @errand else return
  (job, found) = (current.job, current.verdict() else return)
  is_gone = @stop_errand()
  outcome: Verdict = match found {
    :succeeded if not is_gone => :failed(:timed_out)
    :succeeded if @survivors.have_been_left => :failed(:cannot_kill)
    else => found
  }

  @act_on(:finished(job, outcome))
}

// No signal or failure cuts this short. Lines that can't be written are kept for the final write.
fn Runner.wait_for_make_safe(edit self) {
  claim @has_only_stepped(old @session) and not @session.calls_for(:make_safe)
  claim @session.is_in_stage_of(old @session)

  while @session.line == :being_made_safe {
    @act_on(:tick) catch _ {}
    @hear_people() catch _ {}
    @journal.update_screen()
    @wait()
    @hear_verdict() catch _ {}
  }
}
