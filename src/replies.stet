// Words what each person is told about their own prompts and answers.
import ./report { length, line_status }
import ./session { Reply, Session }
import ./stoppage { Stoppage }

pub fn text(run: Session, stoppage: Stoppage, person: Size, reply: Reply) -> Text {
  match reply {
    :prompt => prompt(run, stoppage, person)
    :confirmed => "confirmed\n"
    :wrong_code => "refused: that code is old, used or mistyped\n" + prompt(run, stoppage, person)
    :unreadable => "refused: send CODE, restart CODE or leave\n" + prompt(run, stoppage, person)
    :not_paused => "not restarted: the script isn't paused\n"
    :may_not_restart => "not restarted: you have no role in stage {run.current_stage().name}\n"
    :not_safe_yet => "not restarted: the line is still being made safe\n"
    :already_restarting => "not restarted: stage {run.current_stage().name} is already restarting\n"
    :restart_short_of(roles) => {
      "not restarted: nobody is freshly confirmed as {roles.join(", ")}; try again once they are\n"
    }
  }
}

// Each prompt says how things stand, since it may be the first line that its reader sees. There's
// nothing to show between one prompt and the next.
fn prompt(run: Session, stoppage: Stoppage, person: Size) -> Text {
  presence = run.people[person]
  open = presence.prompt else return ""
  if not presence.has_open_prompt(run.now, run.plan.timing) { return "" }

  var parts = List<Text>()
  stage = run.current_stage().name
  parts.push(match run.phase {
    :waiting => "stage {stage} is waiting"
    :running if stoppage is :clear => "stage {stage} is running"
    :running => "stage {stage} is running, but part of the script is stopped"
    :paused => "stage {stage} is PAUSED until someone sends: restart CODE"
    :restarting => "stage {stage} is restarting"
    :ended => "stage {stage} has ended"
  })

  if run.phase.is_attended {
    if run.next is some(next) { parts.push("{run.plan.stages[next.stage].name} is waiting") }
    if run.crew.first_where(post => post.person == person) is some(post) {
      parts.push("you are {post.role}")
    }
  } else if run.line is some(state) {
    parts.push(line_status(state))
  }

  lapse_after = run.plan.timing.lapse_after
  if presence.confirmed is some(at) and presence.is_confirmed_within(lapse_after, run.now) {
    parts.push("your confirmation has {length(at + lapse_after - run.now)} left")
  } else {
    parts.push("you aren't confirmed")
  }

  "prompt {open.code} ({parts.join("; ")})\n"
}
