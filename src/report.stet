// Words a run's report: a line for each event as it happens, and a summary at the end.
import time
import ./crew { Post }
import ./plan { Plan }
import ./session { Cause, Event }

// A stretch of time for which one person held one role.
type Shift { post: Post, start: Duration, end: Duration? = none }

// A script may enter a stage more than once.
type Visit { stage: Size, shifts: List<Shift> = [] }

pub type Report {
  plan: Plan,
  // The date when the session's clock was at zero. Dates are counted from it, so they stay in order
  // even if the machine's date is set during the run.
  origin: Moment,
  crew: List<Post> = [],
  visits: List<Visit> = [],
  handovers: List<Text> = [],
}

pub fn Report.new(take plan: Plan, origin: Moment) -> Report { Report { plan, origin } }

pub fn Report.line(self, now: Duration, message: Str) -> Text { "{@date(now)}  {message}\n" }

// Returns the lines to add to the report for this event.
pub fn Report.record(edit self, now: Duration, event: Event) -> Text {
  match event {
    :requested(stage) => {
      wanted = @plan.stages[stage]
      @line(
        now,
        "stage {wanted.name} is waiting for fresh confirmations: {wanted.roles.join(", ")}",
      )
    }
    :started(stage, posts) => {
      @end_shifts(now, [])
      @visits.push(Visit { stage })
      @line(now, "stage {@stage_name()} started: {@describe(posts)}") + @take_over(now, posts)
    }
    :handed_over(posts) => @take_over(now, posts)
    :restarted(person, posts) => {
      message = "{@name(person)} restarted stage {@stage_name()}: {@describe(posts)}"
      @line(now, message) + @take_over(now, posts)
    }
    :lapsed(cause) => {
      @end_shifts(now, [])
      action = if @plan.stages[@visit().stage].ends_on_lapse { "ended" } else { "paused" }
      @line(now, "LAPSE in stage {@stage_name()}: {explain(cause)}; the script is {action}")
    }
    :left(person) => @line(now, "{@name(person)} left")
    :aging(person, time_left) => {
      @line(now, "warning: {@name(person)}'s confirmation runs out in {length(time_left)}")
    }
    :expired(person) => @line(now, "{@name(person)}'s confirmation ran out")
    :reply(_, _) => ""  // Anyone could fill the disk with these.
  }
}

pub fn Report.record_all(edit self, now: Duration, events: [Event]) -> Text {
  var lines = ""
  for event in events { lines += @record(now, event) }
  lines
}

// Returns the report's last line, and the summary.
pub fn Report.finish(self, now: Duration, outcome: Str) -> Text {
  var text = @line(now, "run ended: {outcome}") + "\nCoverage\n"
  if @visits.is_empty() { text += "  no stage started\n" }
  for visit in @visits {
    text += "  {@plan.stages[visit.stage].name}\n"
    for shift in visit.shifts {
      end = shift.end else now
      text += "    {@date(shift.start)} to {@date(end)}  {@describe([shift.post])}"
      text += " ({length(end - shift.start)})\n"
    }
  }

  text + "Handovers\n" + if @handovers.is_empty() { "  none\n" } else { @handovers.join("") }
}

// Begins the shifts of a new crew, and returns a line for each role that changed hands.
fn Report.take_over(edit self, now: Duration, posts: [Post]) -> Text {
  @end_shifts(now, posts)
  edit shifts = @visit().shifts
  for post in posts {
    if not shifts.any(shift => shift.post == post and shift.end is none) {
      shifts.push(Shift { post, start: now })
    }
  }

  var lines = ""
  for handover in crew.handovers(@crew, posts) {
    people = "from {@name(handover.outgoing)} to {@name(handover.incoming)}"
    line = @line(now, "handover in stage {@stage_name()}: {handover.role} {people}")
    @handovers.push("  {line}")
    lines += line
  }

  @crew = copy posts
  lines
}

fn Report.end_shifts(edit self, now: Duration, staying: [Post]) {
  if @visits.is_empty() { return }
  for edit shift in @visit().shifts {
    if shift.end is none and not staying.has(shift.post) { shift.end = now }
  }
}

fn Report.visit(self) -> edit Visit { @visits[@visits.size - 1] }
fn Report.stage_name(self) -> Str { @plan.stages[@visit().stage].name }
fn Report.name(self, person: Size) -> Str { @plan.people[person].name }
fn Report.date(self, now: Duration) -> Text { time.format_ms(@origin + now) }

fn Report.describe(self, posts: [Post]) -> Text {
  posts.map(post => "{@name(post.person)} as {post.role}").join(", ")
}

fn explain(cause: Cause) -> Text {
  match cause {
    :short_of(roles) => "nobody is attending as {roles.join(", ")}"
    :suspended => "Ctrl-Z was pressed"
    :stalled => "the wrapper stalled, and its watchdog stepped in"
  }
}

// A length of time, to the nearest tenth of a second.
pub fn length(duration: Duration) -> Text {
  time.format_duration((duration + 50ms).round_down(100ms))
}
