const timing = Timing { prompt_every: 10s, fresh_for: 20s, warn_after: 45s, lapse_after: 1m }
const first = Code { serial: 1, digits: 7 }

fn prompted() -> Presence {
  var person = Presence.new()
  person.issue_prompt(7, 100s)
  person
}

test parse_answer {
  "12-048315"             => :confirm(Code { serial: 12, digits: 48315 })
  " Restart 1-000007\r"   => :restart(first)
  "leave"                 => :leave
  " "                     => :repeat_prompt
  "restart"               => :unreadable
  "y"                     => :unreadable
  "1-000007 1-000007"     => :unreadable
  "1-9999999999999999999" => :unreadable
}

test "a code can be typed as it's shown" (serial: u32, digits: u16) {
  code = Code { serial, digits }
  expect parse_answer("{code}") == :confirm(code)
}

test "a confirmation is as old as its prompt" {
  var person = prompted()
  expect person.confirm(first, 109s, timing)
  expect person.is_confirmed_within(1m, 159s) and not person.is_confirmed_within(1m, 160s)
}

test "a repeated answer is refused, even if the same digits come up again" {
  var person = prompted()
  expect person.confirm(first, 101s, timing) and not person.confirm(first, 101s, timing)
  person.issue_prompt(7, 102s)
  expect not person.confirm(first, 103s, timing) and person.confirmed == 100s
}

test "a late answer is refused, even if the prompt hasn't been replaced yet" {
  var person = prompted()
  expect not person.confirm(first, 110s, timing)
}

test "a typing mistake can be corrected" {
  var person = prompted()
  expect not person.confirm(Code { serial: 1, digits: 8 }, 101s, timing)
  expect person.confirm(first, 102s, timing)
}
