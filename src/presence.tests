const timing = Timing { prompt_every: 10s, fresh_for: 20s, warn_after: 45s, lapse_after: 1m }
const first = Code { serial: 1, digits: 7 }

fn prompted() -> Presence {
  var person = Presence.new()
  person.issue_prompt(7, 100s)
  person
}

test parse_answer {
  "12-048315"             => :confirm(Code { serial: 12, digits: 48315 })
  " Restart 1-000007\r"   => :restart(first)
  "leave"                 => :leave
  " "                     => :repeat_prompt
  "restart"               => :unreadable
  "y"                     => :unreadable
  "1-000007 1-000007"     => :unreadable
  "1-9999999999999999999" => :unreadable
}

test "a code can be typed as it's shown" (serial: u32, digits: u16) {
  code = Code { serial, digits }
  expect parse_answer("{code}") == :confirm(code)
}

test "a confirmation is as old as its prompt" {
  var person = prompted()
  expect person.confirm(first, 109s, timing)
  expect person.is_confirmed_within(1m, 159s) and not person.is_confirmed_within(1m, 160s)
}

test "a repeated answer is refused, even if the same digits come up again" {
  var person = prompted()
  expect person.confirm(first, 101s, timing) and not person.confirm(first, 101s, timing)
  person.issue_prompt(7, 102s)
  expect not person.confirm(first, 103s, timing) and person.confirmed == 100s
}

test "a late answer is refused, even if the prompt hasn't been replaced yet" {
  var person = prompted()
  expect not person.confirm(first, 110s, timing)
}

test "a typing mistake can be corrected" {
  var person = prompted()
  expect not person.confirm(Code { serial: 1, digits: 8 }, 101s, timing)
  expect person.confirm(first, 102s, timing)
}

const with_typing = Timing { ..timing, typing_time: 4s }
const second = Code { serial: 2, digits: 8 }

// The first prompt was replaced on time, at 110s.
fn prompted_twice() -> Presence {
  var person = prompted()
  person.issue_prompt(8, 110s)
  person
}

test "a replaced code is good for just the typing time, and is as old as its own prompt" {
  var person = prompted_twice()
  expect not person.confirm(first, 110s, timing) and not person.confirm(first, 114s, with_typing)
  expect person.confirm(first, each(110s, 114s - 1us), with_typing) and person.confirmed == 100s
  expect person.confirm(second, 115s, with_typing) and person.confirmed == 110s
}

test "a prompt that comes late leaves no gap, and gives the earlier code no more time" {
  var person = prompted()
  if each(false, true) { person.issue_prompt(8, 113s) }
  expect not person.confirm(first, 114s, with_typing)
  expect person.confirm(first, 113s, with_typing) and person.confirmed == 100s
}

test "the prompt that follows an answer gives the used code no typing time" {
  var person = prompted()
  expect person.confirm(first, 101s, with_typing)
  person.issue_prompt(8, 101s)
  expect not person.confirm(first, 102s, with_typing)
}

test "a replaced code can be used only once" {
  var person = prompted_twice()
  expect person.confirm(first, 111s, with_typing) and not person.confirm(first, 111s, with_typing)
}

test "a withdrawn code gets no typing time" {
  var person = prompted_twice()
  person.reset()
  person.issue_prompt(9, 111s)
  expect not person.confirm(each(first, second), 111s, with_typing)
}

test "an earlier code doesn't undo a newer one's confirmation" {
  var person = prompted_twice()
  expect person.confirm(second, 111s, with_typing)
  person.issue_prompt(9, 111s)
  expect person.confirm(first, 112s, with_typing) and person.confirmed == 110s
}
