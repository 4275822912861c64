// The plan: who may fill which roles, which roles each stage needs, how long an answer counts, and
// how the line is made safe and ready.
import time
import ./crew

pub data Plan {
  timing: Timing,
  people: List<Person>,
  stages: List<Stage>,
  make_safe: LineCommand? = none,
  make_ready: LineCommand? = none,
} where make_ready is none or make_safe is not none

// A prompt changes after `prompt_every`, and its code is good for `typing_time` more. The other
// three are ages of a confirmation.
pub data Timing {
  prompt_every: Duration,
  typing_time: Duration = 0s,
  fresh_for: Duration,
  warn_after: Duration,
  lapse_after: Duration,
}
  where typing_time <= min(fresh_for, warn_after) - prompt_every
    and prompt_every <= fresh_for <= lapse_after

pub data Person { name: Text, roles: List<Text> }

// A role that's listed twice needs two people.
pub data Stage { name: Text, roles: List<Text>, ends_on_lapse: Bool = false }

pub table Job | title: Str {
  make_safe   | "make-safe"
  make_ready  | "make-ready"
}

pub data LineCommand { limit: Duration, program: Text, arguments: List<Text> }

pub fn LineCommand.words(self) -> List<Text> { [@program] + @arguments }

pub data Invalid { message: Text }

const timing_names: List<Text> = [
  "prompt-every", "typing-time", "fresh-for", "warn-after", "lapse-after",
]

type Draft {
  times: Map<Text, Duration> = Map(),
  people: List<Person> = [],
  stages: List<Stage> = [],
  commands: Map<Job, LineCommand> = Map(),
}

pub fn parse(text: Str) -> Plan {
  var draft = Draft {}
  for index, line in text.trim_prefix("\u{feff}").lines() {
    draft.add_line(without_comment(line)) catch e {
      fail Invalid { message: "line {index + 1}: {e.message}" }
    }
  }

  if draft.stages.is_empty() { fail Invalid { message: "there are no stages" } }
  for stage in draft.stages { check_staffing(stage, draft.people) }
  if draft.commands.has(:make_ready) and not draft.commands.has(:make_safe) {
    fail Invalid { message: "make-ready needs make-safe" }
  }

  Plan {
    timing: draft.timing(),
    people: draft.people,
    stages: draft.stages,
    make_safe: draft.commands.get(:make_safe),
    make_ready: draft.commands.get(:make_ready),
  }
}

// A # that's joined to a word might be meant as part of it, so it doesn't begin a comment.
fn without_comment(line: Str) -> Str {
  for at, byte in line.bytes {
    if byte == '#' and (at == 0 or line[at - 1].is_space()) { return line[..at] }
  }

  line
}

pub fn Plan.command(self, job: Job) -> LineCommand? {
  match job {
    :make_safe => @make_safe
    :make_ready => @make_ready
  }
}

pub fn Plan.find_stage(self, name: Str) -> Int? {
  claim (result is not none) == any stage in @stages { stage.name == name }
  claim if result is some(found) { 0 <= found < @stages.size and @stages[found].name == name }

  @stages.find_where(stage => stage.name == name)
}

fn Draft.add_line(edit self, line: Str) {
  (head, tail) = line.cut(':')
  match (head.words().list()[..], tail) {
    ([], none) => {}
    ([name, value], none) if timing_names.any(known => known == name) => @add_time(name, value)
    (["person", name], some(words)) => @add_person(name, words)
    (["stage", name], some(words)) => @add_stage(name, words, false)
    (["stage", name, "ends-on-lapse"], some(words)) => @add_stage(name, words, true)
    (["make-safe", limit], some(words)) => @add_command(:make_safe, limit, words)
    (["make-ready", limit], some(words)) => @add_command(:make_ready, limit, words)
    (["make-safe" | "make-ready", ..], _) => fail Invalid {
      message: "expected a time limit and a command, as in `make-safe 10s: ./line.sh stop`",
    }
    else => fail Invalid {
      message: "expected `person NAME: ROLES`, `stage NAME: ROLES` or a time, as in `fresh-for 30s`",
    }
  }
}

fn Draft.add_time(edit self, name: Str, value: Str) {
  if @times.has(name) { fail Invalid { message: "{name} is given twice" } }
  @times[name] = parse_time(name, value)
}

fn parse_time(name: Str, value: Str) -> Duration {
  if time.parse_duration(value) is some(duration) and duration > 0s { return duration }
  fail Invalid { message: "{name} has to be a length of time above zero, such as 30s" }
}

fn Draft.add_command(edit self, job: Job, limit: Str, command: Str) {
  if @commands.has(job) { fail Invalid { message: "{job.title} is given twice" } }
  words: List<Text> = command.words().map(word => copy word)
  program = words.first() else fail Invalid { message: "expected a command after the colon" }
  @commands[job] = LineCommand {
    limit: parse_time("{job.title}'s limit", limit),
    program,
    arguments: words[1..],
  }
}

fn Draft.add_person(edit self, name: Str, roles: Str) {
  check_name(name)
  if @people.any(person => person.name == name) {
    fail Invalid { message: "there's already a person named {name}" }
  }

  @people.push(Person { name, roles: parse_roles(roles) })
}

fn Draft.add_stage(edit self, name: Str, roles: Str, ends_on_lapse: Bool) {
  check_name(name)
  if @stages.any(stage => stage.name == name) {
    fail Invalid { message: "there's already a stage named {name}" }
  }

  @stages.push(Stage { name, roles: parse_roles(roles), ends_on_lapse })
}

fn parse_roles(text: Str) -> List<Text> {
  var roles = List<Text>()
  for role in text.words() {
    check_name(role)
    roles.push(role)
  }

  if roles.is_empty() {
    fail Invalid { message: "expected at least one role after the colon" }
  }

  roles
}

// Names become file names, and are printed on people's terminals.
fn check_name(name: Str) {
  if name.char_list().any(c => c is '/' | ',' | ':' | '#' or c.is_unsafe_to_print()) {
    fail Invalid {
      message: "a name can't have a slash, a comma, a colon, a # or a control character",
    }
  }
}

fn check_staffing(stage: Stage, people: [Person]) {
  everyone = List.filled_by(people.size, person => Size(person))
  if crew.choose(stage.roles, people, everyone, []) is :short_of(roles) {
    fail Invalid {
      message: "stage {stage.name} can never start: nobody is left for {roles.join(", ")}",
    }
  }
}

fn Draft.time(self, name: Str) -> Duration {
  @times.get(name) else fail Invalid { message: "{name} is missing" }
}

fn Draft.timing(self) -> Timing {
  prompt_every = @time("prompt-every")
  typing_time = @times.get("typing-time") else 0s
  fresh_for = @time("fresh-for")
  warn_after = @time("warn-after")
  lapse_after = @time("lapse-after")

  // A confirmation is as old as its prompt, so otherwise a right answer could arrive stale, or
  // already past its warning.
  if prompt_every > min(fresh_for, warn_after) {
    fail Invalid { message: "prompt-every can't be longer than fresh-for or warn-after" }
  }

  if typing_time > min(fresh_for, warn_after) - prompt_every {
    fail Invalid {
      message: "prompt-every and typing-time together can't be longer than fresh-for or warn-after",
    }
  }

  // So only one earlier code is good at a time.
  if typing_time >= prompt_every {
    fail Invalid { message: "typing-time has to be shorter than prompt-every" }
  }

  if fresh_for > lapse_after {
    fail Invalid { message: "fresh-for can't be longer than lapse-after" }
  }

  if warn_after >= lapse_after {
    fail Invalid { message: "warn-after has to be shorter than lapse-after" }
  }

  Timing { prompt_every, typing_time, fresh_for, warn_after, lapse_after }
}
