const times = "prompt-every 10s\nfresh-for 20s\nwarn-after 45s\nlapse-after 1m\n"
const one_stage = "person ann: operator\nstage warm-up: operator\n"

fn complaint(text: Str) -> Text {
  _ = parse(text) catch e { return e.message }
  "none"
}

test "a plan with every kind of line" {
  rest = """
    # The early shift
    person ann: operator safety
    person Zoë :operator  # new this week

    stage warm-up: operator
    stage overspeed ends-on-lapse: operator safety
    """

  expect parse(times + rest) == Plan {
    timing: Timing { prompt_every: 10s, fresh_for: 20s, warn_after: 45s, lapse_after: 1m },
    people: [
      Person { name: "ann", roles: ["operator", "safety"] },
      Person { name: "Zoë", roles: ["operator"] },
    ],
    stages: [
      Stage { name: "warm-up", roles: ["operator"] },
      Stage { name: "overspeed", roles: ["operator", "safety"], ends_on_lapse: true },
    ],
  }
}

test "a plan saved on Windows reads the same" {
  expect parse("\u{feff}" + (times + one_stage).replace("\n", "\r\n")) == parse(times + one_stage)
}

test "a mistake is reported with its line" {
  start = times + one_stage
  expect complaint(start + "person ann: safety") == "line 7: there's already a person named ann"
  expect complaint(start + "stage warm-up: safety")
    == "line 7: there's already a stage named warm-up"
  expect complaint(start + "stage idle:") == "line 7: expected at least one role after the colon"
  expect complaint(start + "fresh-for 5s") == "line 7: fresh-for is given twice"
  expect complaint(start + each("person ../bo: a", "person bo: a, b", "stage \u{1b}: a"))
    .starts_with("line 7: a name can't have")
  expect complaint(start + each("stage idle ends: a", "person bo", "fresh 5s", ":"))
    .starts_with("line 7: expected `person")
  expect complaint("fresh-for " + each("0s", "-1s", "soon"))
    == "line 1: fresh-for has to be a length of time above zero, such as 30s"
}

test "a plan needs a stage, and four times that fit together" {
  expect complaint(times) == "there are no stages"
  expect complaint(one_stage) == "prompt-every is missing"
  expect complaint(times.replace("10s", "21s") + one_stage)
    == "prompt-every can't be longer than fresh-for or warn-after"
  expect complaint(times.replace("45s", "9s") + one_stage)
    == "prompt-every can't be longer than fresh-for or warn-after"
  expect complaint(times.replace("20s", "61s") + one_stage)
    == "fresh-for can't be longer than lapse-after"
  expect complaint(times.replace("45s", "60s") + one_stage)
    == "warn-after has to be shorter than lapse-after"
}

test "typing-time is optional, given at most once, and above zero" {
  start = times + one_stage
  expect parse(start).timing.typing_time == 0s
  expect parse(start + "typing-time 5s").timing.typing_time == 5s
  expect complaint(start + "typing-time 5s\n".repeat(2)) == "line 8: typing-time is given twice"
  expect complaint(start + "typing-time " + each("0s", "-1s", "5"))
    == "line 7: typing-time has to be a length of time above zero, such as 30s"
}

test "typing-time has to fit with the other times" {
  expect complaint(times + one_stage + "typing-time 9999ms") == "none"
  expect complaint(times + one_stage + "typing-time 10s")
    == "typing-time has to be shorter than prompt-every"

  (text, age) = (times + one_stage + "typing-time 5s", each("20s", "45s"))
  expect complaint(text.replace(age, "15s")) == "none"
  expect complaint(text.replace(age, "14999ms"))
    == "prompt-every and typing-time together can't be longer than fresh-for or warn-after"
}

test "a stage that everyone together can't cover is refused" {
  expect complaint(times + "person ann: operator safety\nstage spin: operator safety")
    == "stage spin can never start: nobody is left for safety"
}

test "a # inside a role doesn't quietly cut its stage short" {
  rest = """
    person ann: press#1
    person bo: press#2
    person cy: safety
    stage spin: press#1 press#2 safety
    """

  expect complaint(times + rest).starts_with("line 5: a name can't have")
}

type Printable = u8 where '!' <= it <= '~'

test "a plan is refused, or its stage needs every role as it was written" (marks: List<Printable>) {
  roles = marks.map(mark => "r{Char(mark)}1")
  var text: Text = times
  for number, role in roles { text += "person p{number}: {role}\n" }
  parsed = parse(text + "stage spin: {roles.join(" ")} # a comment") catch _ { return }
  expect parsed.stages[0].roles == roles
}

test "a command is split into words, with no quoting, up to its comment" {
  parsed = parse(times + one_stage + "make-ready 1m:up\nmake-safe 3s: ./safe\t'a b' c#1 d:2 # e#3")
  expect parsed.make_safe
    == LineCommand { limit: 3s, program: "./safe", arguments: ["'a", "b'", "c#1", "d:2"] }
  expect parsed.make_ready == LineCommand { limit: 1m, program: "up", arguments: [] }
}

test "a command is given at most once, with a limit above zero" {
  (start, job) = (times + one_stage, each("make-safe", "make-ready"))
  expect complaint(start + "{job} {each("0s", "-1s", "3", "soon")}: ./line")
    == "line 7: {job}'s limit has to be a length of time above zero, such as 30s"
  expect complaint(start + job + each(": ./line", " 3s ./line", " 3s", "", " 3s 4s: ./line"))
    .starts_with("line 7: expected a time limit and a command")
  expect complaint(start + job + each(" 3s:", " 3s: # ./line"))
    == "line 7: expected a command after the colon"
  expect complaint(start + "{job} 3s: ./line\n".repeat(2)) == "line 8: {job} is given twice"
}

test "make-ready needs make-safe, but not the other way around" {
  expect complaint(times + one_stage + "make-ready 5s: ./ready") == "make-ready needs make-safe"
  expect parse(times + one_stage + "make-safe 3s: ./safe").make_ready is none
}
