// Joins one person's terminal to their pipes, and says that they've left when it's closed.
import error
import exec
import io
import net
import sockets
import tasks
import ./desk
import ./lines { Splitter }

pub fn attend(folder: Path, name: Str) {
  answers = open_pipe(desk.answers_path(folder, name), :writes)
  prompts = open_pipe(desk.prompts_path(folder, name), :reads)

  // What was said before they came is in the report. An empty line asks for the open prompt.
  desk.discard_unread(prompts)
  _ = Net.write(answers, "\n")

  (_, received) = sockets.until_signal([:int, :term, :hup, :quit], 5s, () => {
    tasks.race(() => show_prompts(prompts), () => send_answers(answers))
  })

  // If this is lost, their confirmation still runs out.
  _ = Net.write_some(answers, "leave\n")
  if received is some(signal) { Signals.exit_with_signal(signal) }
}

fn open_pipe(path: Path, direction: exec.Direction) -> net.Conn {
  match Exec.open_stream(path, direction) {
    :ok(pipe) => pipe
    :failed(:closed) => fail error.other("no run is reading {path.display()}")
    :failed(reason) => fail io.error(path, reason)
  }
}

// Returns when the run ends, or the person can no longer be shown anything.
fn show_prompts(prompts: net.Conn) {
  var bytes = List<u8>()
  while Net.read(prompts, edit bytes, 1 << 16) is :ok(_) {
    io.write_stdout(bytes) catch _ { return }
    bytes.clear()
  }
}

// Only whole lines are sent, so that a half-typed one can't spoil the last "leave".
fn send_answers(answers: net.Conn) {
  var splitter = Splitter.new()
  while Stdin.read(4096) is :ok(bytes) {
    for line in splitter.add(bytes) {
      if line is :whole(text) and Net.write(answers, concat([text, "\n"])) is not :sent { return }
    }
  }
}
