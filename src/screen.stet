// The wrapper's own standard error. Its reader may stop at any time, as after Ctrl-S or in a pager,
// so lines queue up here, and the wrapper carries on.
import exec
import net
import tasks

// How long a run that has ended waits for its last lines to be taken.
const patience = 2s

pub type Screen { stream: net.ConnId?, unsent: List<u8> = [] }

// A run doesn't need a standard error, since it has its report.
pub fn Screen.open() -> Screen {
  Screen { stream: if Exec.standard_stream(:error) is :ok(stream) { stream } else { none } }
}

pub fn Screen.show(edit self, lines: Str) {
  @unsent.extend(lines)
  @send_some()
}

pub fn Screen.send_some(edit self) {
  if @unsent.is_empty() { return }
  if @stream is some(stream) and Net.write_some(stream, @unsent) is :sent(count) {
    @unsent.remove_range(0, count)
  } else {
    @unsent.clear()  // Nobody will ever read them.
  }
}

pub fn Screen.send_rest(edit self) {
  if not @unsent.is_empty() and @stream is some(stream) {
    _ = tasks.limit_waits(patience, () => Net.write(stream, @unsent))
  }

  @unsent.clear()
}
