// Runs the plan's make-safe and make-ready when the Session calls for them.
part of runner

fn Runner.start_errand(edit self, job: Job) {
  command = @session.plan.command(job) else panic("the session only asks for the plan's commands")
  @errand = if @has_survivors {
    Errand.unstarted(job)
  } else {
    Errand.start(job, command, @session.current_stage().name, @folder)
  }
}

fn Runner.stop_errand(edit self) {
  stopped = @errand.take() else return
  if not stopped.kill() { @warn_of_survivors(stopped.job.title) }
}

fn Runner.warn_of_survivors(edit self, owner: Str) {
  @has_survivors = true
  @news += @report.line(@session.now, "WARNING: some of {owner}'s processes may still be running")
}

fn Runner.start_making_safe(edit self) {
  if @session.line == :being_made_safe and @errand is none { @start_errand(:make_safe) }
}

fn Runner.is_make_ready_due(self) -> Bool { @session.line == :being_made_ready and @errand is none }

fn Runner.start_making_ready(edit self) {
  @ready_watchdog = Watchdog.start()
  @update_watchdogs()
  @start_errand(:make_ready)
  if @errand?.find_keeper() is some(keeper) and @ready_watchdog is some(watching) {
    watching.set_keeper(keeper)
  }
}

fn Runner.stop_making_ready(edit self) {
  if @errand?.job == :make_ready { @stop_errand() }
}

fn Runner.hear_verdict(edit self) {
  current = @errand else return
  (job, found) = (current.job, current.verdict() else return)
  @stop_errand()
  is_unfinished = found is :succeeded and @has_survivors
  @step(:finished(job, if is_unfinished { :failed(:timed_out) } else { found }))
}

// No signal or failure cuts this short. Lines that can't be written are kept for the final write.
fn Runner.wait_for_make_safe(edit self) {
  while @session.line == :being_made_safe {
    @step(:tick) catch _ {}
    @hear_people() catch _ {}
    @screen.send_some()
    @wait()
    @hear_verdict() catch _ {}
  }
}
