// What the report's summary is made from: who held each role and when, and every handover.
import ./crew { Handover, Post, are_handovers }
import ./session { Duty, Event }

// A stretch of time for which one person held one role.
pub data Shift { post: Post, start: Duration, end: Duration? = none }

// A script may enter a stage more than once.
pub data Visit { stage: Size, shifts: List<Shift> = [] }

pub data Change { time: Duration, stage: Size, handover: Handover }

pub type Coverage {
  pub readonly visits: List<Visit> = [],
  pub readonly changes: List<Change> = [],
  // The latest crew. It's kept through a pause, since a role may change hands across one.
  crew: List<Post> = [],
  // Whether the stage is running or restarting.
  is_attended: Bool = false,
}
  // The shifts that are still open are those of the attending crew, in the latest visit.
  claim every number, visit in @visits {
    visit.has_on_duty(if @is_attended and number == @visits.size - 1 { @crew } else { [] })
  }

  claim if @is_attended { not @visits.is_empty() }

spec fn Visit.has_on_duty(self, posts: [Post]) -> Bool {
  (every shift in @shifts {
    if shift.end is none { posts.has(shift.post) }
  })
    and every post in posts {
      any shift in @shifts { shift.post == post and shift.end is none }
    }
}

// All that has happened since `earlier` is that some open shifts ended now, and some began now.
spec fn Visit.continues(self, earlier: Visit, now: Duration) -> Bool {
  @stage == earlier.stage
    and @shifts.size >= earlier.shifts.size
    and every number, shift in @shifts {
      if earlier.shifts.get(number) is some(was) {
        shift == was or (was.end is none and shift == Shift { ..was, end: now })
      } else {
        shift.start == now and shift.end is none
      }
    }
}

pub spec fn Coverage.duty(self) -> Duty {
  Duty { stage: @visits.last()?.stage else 0, crew: @crew, is_attended: @is_attended }
}

pub fn Coverage.new() -> Coverage {
  claim result.visits.is_empty() and result.changes.is_empty()
  claim result.duty() == Duty { stage: 0, crew: [], is_attended: false }

  Coverage {}
}

pub fn Coverage.stage(self) -> Size { @visits[@visits.size - 1].stage }

pub fn Coverage.record(edit self, now: Duration, event: Event) {
  claim @duty() == (old self).duty().after(event)

  // The past is never rewritten, and only entering a stage adds a visit.
  claim @visits.size == old @visits.size + if event is :entered(_, _) { 1 } else { 0 }
  claim every number, visit in @visits {
    visit.continues((old @visits).get(number) else Visit { stage: visit.stage }, now)
  }

  // The handovers between the last crew and this one are added, with this time and stage.
  claim (old @changes).is_prefix_of(@changes)
  claim are_handovers(
    @changes[old @changes.size..].map(change => change.handover),
    old @crew,
    @crew,
  )
  claim every change in @changes[old @changes.size..] {
    change.time == now and change.stage == @duty().stage
  }

  match event {
    :entered(stage, posts) => {
      @end_shifts(now)
      @visits.push(Visit { stage })
      @take_over(now, posts)
    }
    :handed_over(posts) | :restarted(_, posts) => @take_over(now, posts)
    :lapsed(_) | :ended => @end_shifts(now)
    :requested(_)
      | :started(_, _)
      | :line(_)
      | :left(_)
      | :aging(_, _)
      | :expired(_)
      | :reply(_, _) => {}
  }
}

fn Coverage.end_shifts(edit self, now: Duration) {
  if not @visits.is_empty() { @visits[@visits.size - 1].staff(now, []) }
  @is_attended = false
}

fn Coverage.take_over(edit self, now: Duration, posts: [Post]) {
  stage = @stage()
  @visits[@visits.size - 1].staff(now, posts)
  @changes += crew.handovers(@crew, posts).map(handover => Change { time: now, stage, handover })
  @crew = copy posts
  @is_attended = true
}

// Ends and begins shifts, so that just these posts are on duty.
fn Visit.staff(edit self, now: Duration, posts: [Post]) {
  claim @has_on_duty(posts) and @continues(old self, now)

  for edit shift in @shifts {
    if shift.end is none and not posts.has(shift.post) { shift.end = now }
  }

  for post in posts {
    if not @shifts.any(shift => shift.post == post and shift.end is none) {
      @shifts.push(Shift { post, start: now })
    }
  }
}
