// What the report's summary is made from: who held each role and when, and every handover.
import ./crew { Handover, Post }
import ./session { Event }

// A stretch of time for which one person held one role.
pub data Shift { post: Post, start: Duration, end: Duration? = none }

// A script may enter a stage more than once.
pub data Visit { stage: Size, shifts: List<Shift> = [] }

pub data Change { time: Duration, stage: Size, handover: Handover }

pub type Coverage {
  pub readonly visits: List<Visit> = [],
  pub readonly changes: List<Change> = [],
  // The latest crew. It's kept through a pause, since a role may change hands across one.
  crew: List<Post> = [],
}

pub fn Coverage.new() -> Coverage { Coverage {} }

pub fn Coverage.stage(self) -> Size { @visits[@visits.size - 1].stage }

pub fn Coverage.record(edit self, now: Duration, event: Event) {
  match event {
    :started(stage, posts) => {
      @end_shifts(now)
      @visits.push(Visit { stage })
      @take_over(now, posts)
    }
    :handed_over(posts) | :restarted(_, posts) => @take_over(now, posts)
    :lapsed(_) => @end_shifts(now)
    :requested(_) | :left(_) | :aging(_, _) | :expired(_) | :reply(_, _) => {}
  }
}

fn Coverage.end_shifts(edit self, now: Duration) {
  if not @visits.is_empty() { @visits[@visits.size - 1].staff(now, []) }
}

fn Coverage.take_over(edit self, now: Duration, posts: [Post]) {
  @visits[@visits.size - 1].staff(now, posts)
  stage = @stage()
  @changes += crew.handovers(@crew, posts).map(handover => Change { time: now, stage, handover })
  @crew = copy posts
}

// Ends and begins shifts, so that just these posts are on duty.
fn Visit.staff(edit self, now: Duration, posts: [Post]) {
  for edit shift in @shifts {
    if shift.end is none and not posts.has(shift.post) { shift.end = now }
  }

  for post in posts {
    if not @shifts.any(shift => shift.post == post and shift.end is none) {
      @shifts.push(Shift { post, start: now })
    }
  }
}
