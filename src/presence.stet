// One person's prompts and answers. Times are read from the clock that starts when the machine
// does.
import ./plan { Timing }

pub const digits_limit = 1_000_000

// Written as 12-048315. The serial number keeps an old code from ever being right again, and the
// random digits keep the next one from being typed ahead.
pub data Code { serial: Int, digits: Int }

pub Code is Shown {
  fn text(self) -> Text { "{@serial}-{@digits.zero_pad(6)}" }
}

pub data Prompt { code: Code, issued: Duration }

// The next prompt may come late. That neither leaves a gap before the typing time nor adds to it.
fn Prompt.accepts(self, code: Code, now: Duration, timing: Timing) -> Bool {
  @code == code and now - @issued - timing.prompt_every < timing.typing_time
}

type Replaced { prompt: Prompt, at: Duration }

pub type Answer = confirm(Code) | restart(Code) | leave | repeat_prompt | unreadable

pub fn parse_answer(line: [u8]) -> Answer {
  text = line.utf8() else return :unreadable
  match text.lower_ascii().words().list()[..] {
    [] => :repeat_prompt
    ["leave"] => :leave
    ["restart", code] => :restart(parse_code(code) else return :unreadable)
    [code] => :confirm(parse_code(code) else return :unreadable)
    else => :unreadable
  }
}

fn parse_code(text: Str) -> Code? {
  (serial, digits) = text.cut('-')
  Code { serial: try serial.to_int(), digits: try (try digits).to_int() }
}

pub type Presence {
  last_serial: Size = 0,
  pub readonly prompt: Prompt? = none,
  // The last prompt that changed before it was answered. They may still be typing its code.
  replaced: Replaced? = none,
  // When the newest prompt that they answered was issued. Dating it by the answer would let someone
  // hold a code back, and have it sent after they had gone.
  pub readonly confirmed: Duration? = none,
}
  claim if @prompt is some(open) { open.code.serial == @last_serial }
  claim if @replaced is some(earlier) { earlier.prompt.code.serial < @last_serial }

  // A code that's spent stays spent for good.
  claim every method {
    every code: Code, timing: Timing {
      if (old self).is_spent(code, timing) { @is_spent(code, timing) }
    }
  }

// It has been used or withdrawn, or replaced in a plan that has no typing time.
pub spec fn Presence.is_spent(self, code: Code, timing: Timing) -> Bool {
  (code.serial < @last_serial or (code.serial == @last_serial and @prompt is none))
    and (timing.typing_time == 0s or @replaced?.prompt.code != code)
}

// When this code's own prompt was issued. It's none unless the code is good now.
pub spec fn Presence.good_since(self, code: Code, now: Duration, timing: Timing) -> Duration? {
  own = if @prompt is some(open) and open.code == code {
    open
  } else if @replaced is some(earlier) and 0s <= now - earlier.at < timing.typing_time {
    earlier.prompt
  } else {
    return none
  }

  is_in_time = now - own.issued - timing.prompt_every < timing.typing_time
  if own.code == code and is_in_time { own.issued } else { none }
}

// Every code that had been shown by the time of `earlier` is spent.
pub spec fn Presence.has_spent_all(self, earlier: Presence, timing: Timing) -> Bool {
  every code: Code {
    if code.serial <= earlier.last_serial { @is_spent(code, timing) }
  }
}

// Any of those codes that will be good at some time would have been anyway, with the same date.
pub spec fn Presence.renews_no_code(self, earlier: Presence, timing: Timing) -> Bool {
  every code: Code, time: Duration {
    if code.serial <= earlier.last_serial and @good_since(code, time, timing) is some(issued) {
      earlier.good_since(code, time, timing) == issued
    }
  }
}

pub fn Presence.new() -> Presence { Presence {} }

pub fn Presence.is_confirmed_within(self, age: Duration, now: Duration) -> Bool {
  @confirmed is some(at) and now - at < age
}

pub fn Presence.has_open_prompt(self, now: Duration, timing: Timing) -> Bool {
  @prompt is some(open) and now - open.issued < timing.prompt_every
}

pub fn Presence.issue_prompt(edit self, digits: Int, now: Duration) {
  claim @prompt is some(open) and open.issued == now and open.code.digits == digits
  claim @confirmed == old @confirmed

  // The code before it is good for no more than the typing time. It gets all of that, unless this
  // prompt is late.
  claim if old @prompt is some(earlier) {
    every later: Duration, timing: Timing {
      is_typing = 0s <= later - now < timing.typing_time
      since = @good_since(earlier.code, later, timing)
      (is_typing or since is none)
        and if is_typing and now - earlier.issued <= timing.prompt_every { since == earlier.issued }
    }
  }

  if @prompt is some(open) { @replaced = Replaced { prompt: open, at: now } }
  @last_serial += 1
  @prompt = Prompt { code: Code { serial: @last_serial, digits }, issued: now }
}

// Returns whether the code was good.
pub fn Presence.confirm(edit self, code: Code, now: Duration, timing: Timing) -> Bool {
  claim result == ((old self).good_since(code, now, timing) is not none)
  claim if result { @is_spent(code, timing) } else { self == old self }
  claim if (old self).is_spent(code, timing) { not result }

  // It dates from its own prompt, but an earlier code doesn't undo a newer one's confirmation.
  claim if (old self).good_since(code, now, timing) is some(issued) {
    is_outdone = (old @prompt)?.code != code and old @confirmed is some(at) and at > issued
    @confirmed == if is_outdone { old @confirmed } else { issued }
  }

  // Only its own code closes a prompt.
  claim @prompt == old @prompt or (old @prompt)?.code == code

  // Without a typing time, only the open prompt can be answered, and only until it's due to change.
  claim if timing.typing_time == 0s {
    result
      == (old @prompt is some(open)
        and open.code == code
        and now - open.issued < timing.prompt_every)
  }

  // Nobody is told `confirmed` when they're already stale, or past their warning.
  claim if result {
    @confirmed is some(at) and now - at < timing.fresh_for and now - at < timing.warn_after
  }

  if @prompt is some(open) and open.accepts(code, now, timing) {
    (@confirmed, @prompt) = (open.issued, none)
    return true
  }

  Replaced { prompt, at } = @replaced else return false
  is_typing = 0s <= now - at < timing.typing_time
  if not is_typing or not prompt.accepts(code, now, timing) { return false }
  @confirmed = max(prompt.issued, @confirmed else prompt.issued)
  @replaced = none
  true
}

// Forgets the confirmation and withdraws every code, so that only a new answer will count.
pub fn Presence.reset(edit self) {
  claim @confirmed is none and @prompt is none
  claim every code: Code, now: Duration, timing: Timing { @good_since(code, now, timing) is none }

  @confirmed = none
  @prompt = none
  @replaced = none
}
