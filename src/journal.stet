// Decides when each line of the report is written, shown or kept. report.stet has their words. A
// line is shown to every person, and on the wrapper's console.
//
// - An event is written and synced first, and only then shown (`add`, and then `publish`).
// - The warning of a stop is shown at once, whether or not it can be written (`warn`).
// - At the run's end, all that's left is shown, and then gets one last write (`close`).
//
// In each case, a line is kept until the report has taken it.
import io
import ./desk { Desk }
import ./screen { Screen }

// How long something else may hold the report's lock before the run fails.
const time_to_lock = 5s

pub type Journal {
  path: Path,
  screen: Screen,
  // Lines that have been neither written nor shown.
  pub readonly news: Text = "",
  // Lines that have been shown but not written. They go first in the next write.
  shown_early: Text = "",
  // When the news first found the report locked.
  locked_out_at: Duration? = none,
  // Whether news has been written in this round of the wrapper's loop. A write may take any time,
  // so what the wrapper heard before it may be out of date.
  pub readonly has_written: Bool = false,
}
  claim every method { identical(@path, old @path) }

// No write since `earlier` has gone unnoted in `has_written`, and no earlier one is forgotten. So
// while that's false, the loop knows that nothing has held it up since it listened.
pub spec fn Journal.has_noted_writes(self, earlier: Journal) -> Bool {
  @has_written or (not earlier.has_written and io.append_lines never returned _)
}

pub spec fn Journal.has_same_news(self, other: Journal) -> Bool {
  @news == other.news
    and @locked_out_at == other.locked_out_at
    and @has_written == other.has_written
}

pub fn Journal.open(path: Path) -> Journal { Journal { path, screen: Screen.open() } }

pub fn Journal.begin_round(edit self) { @has_written = false }

pub fn Journal.add(edit self, lines: Str) { @news += lines }

pub fn Journal.has_news(self) -> Bool { not @news.is_empty() }

// Writes the news, and shows it. If the report is locked and the caller can't wait, the news is
// kept for a later call, until the time to lock is up.
pub fn Journal.publish(edit self, desks: [Desk], now: Duration, can_wait: Bool) {
  // Lines are kept until they're in the report.
  claim @news == old @news or io.append_lines returned _

  if not @has_news() { return }
  @announce(desks, @news, wait: if can_wait { time_to_lock } else { 0s }) catch e {
    since = @locked_out_at else now
    if can_wait or e.reason is not :busy or now - since >= time_to_lock { fail e }
    @locked_out_at = since
    return
  }

  (@news, @locked_out_at, @has_written) = ("", none, true)
}

// Puts lines in the report, and once they're on the disk, shows them to everyone.
pub fn Journal.announce(edit self, desks: [Desk], lines: Str, wait: Duration = time_to_lock) {
  io.append_lines(@path, "{@shown_early}{lines}", wait: wait)
  @shown_early.clear()
  @show(desks, lines)
}

pub fn Journal.warn(edit self, desks: [Desk], warning: Str) {
  @shown_early += warning
  @try_to_write_warnings()
  @show(desks, warning)
}

// It waits for neither the lock nor a sync. What it can't write waits for the next call or event.
pub fn Journal.try_to_write_warnings(edit self) {
  if @shown_early.is_empty() { return }
  var file = io.open_appender(@path, wait: 0s) catch _ { return }
  file.add(@shown_early) catch _ { return }
  @shown_early.clear()
}

// Sends the console what it wasn't ready for earlier.
pub fn Journal.update_screen(edit self) { @screen.send_some() }

// `ending` is the run's last line, and then its summary.
pub fn Journal.close(edit self, desks: [Desk], ending: Str) {
  // A warning doesn't wait for a report that may never take it.
  @show(desks, @news)
  @shown_early += @news

  @announce(desks, ending) catch e {
    // A long summary would push the warning out of the pipes, with no report to find it in.
    (last_line, summary) = ending.cut('\n')
    @show(desks, "{last_line}\n")
    @screen.show(summary else "")
    @screen.send_rest()
    fail e
  }

  @screen.send_rest()
}

fn Journal.show(edit self, desks: [Desk], lines: Str) {
  for each_desk in desks { each_desk.say(lines) }
  @screen.show(lines)
}
