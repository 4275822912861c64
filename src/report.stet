// Words a run's report: a line for each event as it happens, and a summary at the end.
import time
import ./coverage { Change, Coverage }
import ./crew { Post }
import ./plan { Plan }
import ./session { Cause, Event, LineState }

pub type Report {
  plan: Plan,
  // The date when the session's clock was at zero. Dates are counted from it, so they stay in order
  // even if the machine's date is set during the run.
  origin: Moment,
  pub readonly coverage: Coverage,
}

pub fn Report.new(take plan: Plan, origin: Moment) -> Report {
  Report { plan, origin, coverage: Coverage.new() }
}

pub fn Report.line(self, now: Duration, message: Str) -> Text { "{@date(now)}  {message}\n" }

// Returns the lines to add to the report for this event.
pub fn Report.record(edit self, now: Duration, event: Event) -> Text {
  claim @coverage.duty() == (old @coverage).duty().after(event)

  known = @coverage.changes.size
  @coverage.record(now, event)
  @event_line(now, event) + @coverage.changes[known..].map(change => @change_line(change)).join("")
}

pub fn Report.record_all(edit self, now: Duration, events: [Event]) -> Text {
  claim @coverage.duty() == (old @coverage).duty().after_all(events)
  claim if events.last() is some(:line(state)) {
    last Report.line(_, date, message) returned _ and date == now and message == line_status(state)
  }

  var lines = ""
  for event in events { lines += @record(now, event) }

  lines
}

fn Report.event_line(self, now: Duration, event: Event) -> Text {
  match event {
    :requested(stage) => {
      wanted = @plan.stages[stage]
      @line(
        now,
        "stage {wanted.name} is waiting for fresh confirmations: {wanted.roles.join(", ")}",
      )
    }
    :started(stage, posts) => {
      @line(now, "stage {@plan.stages[stage].name} started: {@describe(posts)}")
    }
    :entered(_, _) | :handed_over(_) => ""  // Each role that changed hands gets its own line.
    :restarted(person, posts) => {
      @line(now, "{@name(person)} restarted stage {@stage_name()}: {@describe(posts)}")
    }
    :lapsed(cause) => {
      action = if @plan.stages[@coverage.stage()].ends_on_lapse { "ended" } else { "paused" }
      @line(now, "LAPSE in stage {@stage_name()}: {explain(cause)}; the script is {action}")
    }
    :line(state) => @line(now, line_status(state))
    :ended => ""  // Its line waits for make-safe, and comes from `finish`.
    :left(person) => @line(now, "{@name(person)} left")
    :aging(person, time_left) => {
      @line(now, "warning: {@name(person)}'s confirmation runs out in {length(time_left)}")
    }
    :expired(person) => @line(now, "{@name(person)}'s confirmation ran out")
    :reply(_, _) => ""  // Anyone could fill the disk with these.
  }
}

// Returns the report's last line, and the summary.
pub fn Report.finish(self, now: Duration, outcome: Str) -> Text {
  var text = @line(now, "run ended: {outcome}") + "\nCoverage\n"
  if @coverage.visits.is_empty() { text += "  no stage started\n" }
  for visit in @coverage.visits {
    text += "  {@plan.stages[visit.stage].name}\n"
    for shift in visit.shifts {
      end = shift.end else now
      text += "    {@date(shift.start)} to {@date(end)}  {@describe([shift.post])}"
      text += " ({length(end - shift.start)})\n"
    }
  }

  text += "Handovers\n"
  if @coverage.changes.is_empty() { text += "  none\n" }
  for change in @coverage.changes { text += "  {@change_line(change)}" }
  text
}

fn Report.change_line(self, change: Change) -> Text {
  stage = @plan.stages[change.stage].name
  handover = change.handover
  people = "from {@name(handover.outgoing)} to {@name(handover.incoming)}"
  @line(change.time, "handover in stage {stage}: {handover.role} {people}")
}

fn Report.stage_name(self) -> Str { @plan.stages[@coverage.stage()].name }
fn Report.name(self, person: Size) -> Str { @plan.people[person].name }
fn Report.date(self, now: Duration) -> Text { time.format_ms(@origin + now) }

fn Report.describe(self, posts: [Post]) -> Text {
  posts.map(post => "{@name(post.person)} as {post.role}").join(", ")
}

fn explain(cause: Cause) -> Text {
  match cause {
    :short_of(roles) => "nobody is attending as {roles.join(", ")}"
    :suspended => "Ctrl-Z was pressed"
    :stalled => "the wrapper stalled, and its watchdog stepped in"
    :went_stale => "the crew's confirmations went stale before the script could go on"
    :not_ready(reason) => "make-ready failed ({reason.describe()})"
  }
}

pub fn line_status(state: LineState) -> Text {
  match state {
    :being_made_safe => "the line is being made safe"
    :safe => "the line is safe"
    :not_safe(reason) => "WARNING: the line may not be safe: {reason.describe()}"
    :being_made_ready => "the line is being made ready"
    :ready => "the line is ready"
  }
}

// A length of time, to the nearest tenth of a second.
pub fn length(duration: Duration) -> Text {
  time.format_duration((duration + 50ms).round_down(100ms))
}
