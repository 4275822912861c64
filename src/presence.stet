// One person's prompts and answers. Times are read from the clock that starts when the machine
// does.
import ./plan { Timing }

pub const digits_limit = 1_000_000

// Written as 12-048315. The serial number keeps an old code from ever being right again, and the
// random digits keep the next one from being typed ahead.
pub data Code { serial: Int, digits: Int }

pub Code is Shown {
  fn text(self) -> Text { "{@serial}-{@digits.zero_pad(6)}" }
}

pub data Prompt { code: Code, issued: Duration }

pub type Answer = confirm(Code) | restart(Code) | leave | repeat_prompt | unreadable

pub fn parse_answer(line: [u8]) -> Answer {
  text = line.utf8() else return :unreadable
  match text.lower_ascii().words().list()[..] {
    [] => :repeat_prompt
    ["leave"] => :leave
    ["restart", code] => :restart(parse_code(code) else return :unreadable)
    [code] => :confirm(parse_code(code) else return :unreadable)
    else => :unreadable
  }
}

fn parse_code(text: Str) -> Code? {
  (serial, digits) = text.cut('-')
  Code { serial: try serial.to_int(), digits: try (try digits).to_int() }
}

pub type Presence {
  last_serial: Size = 0,
  pub readonly prompt: Prompt? = none,
  // When the last prompt that they answered was issued. Dating it by the answer would let someone
  // hold a code back, and have it sent after they had gone.
  pub readonly confirmed: Duration? = none,
}
  claim if @prompt is some(open) { open.code.serial == @last_serial }

  // A code that has been used, replaced or withdrawn stays spent for good.
  claim every method {
    every code: Code {
      if (old self).is_spent(code) { @is_spent(code) }
    }
  }

pub spec fn Presence.is_spent(self, code: Code) -> Bool {
  code.serial < @last_serial or (code.serial == @last_serial and @prompt is none)
}

pub fn Presence.new() -> Presence { Presence {} }

pub fn Presence.is_confirmed_within(self, age: Duration, now: Duration) -> Bool {
  @confirmed is some(at) and now - at < age
}

pub fn Presence.has_open_prompt(self, now: Duration, timing: Timing) -> Bool {
  @prompt is some(open) and now - open.issued < timing.prompt_every
}

pub fn Presence.issue_prompt(edit self, digits: Int, now: Duration) {
  claim @prompt is some(open) and open.issued == now and open.code.digits == digits
  claim if old @prompt is some(replaced) { @is_spent(replaced.code) }
  claim @confirmed == old @confirmed

  @last_serial += 1
  @prompt = Prompt { code: Code { serial: @last_serial, digits }, issued: now }
}

// Returns whether the code answers the open prompt.
pub fn Presence.confirm(edit self, code: Code, now: Duration, timing: Timing) -> Bool {
  claim result
    == (old @prompt is some(open) and open.code == code and now - open.issued < timing.prompt_every)
  claim if result { @confirmed == (old @prompt)?.issued and @is_spent(code) }
  claim if not result { self == old self }
  claim if (old self).is_spent(code) { not result }

  asked = @prompt else return false
  if asked.code != code or not @has_open_prompt(now, timing) { return false }
  @confirmed = asked.issued
  @prompt = none
  true
}

// Forgets the confirmation and withdraws the prompt, so that only a new answer will count.
pub fn Presence.reset(edit self) {
  claim @confirmed is none and @prompt is none

  @confirmed = none
  @prompt = none
}
