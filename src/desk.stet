// One person's pair of named pipes: NAME.prompts to read, and NAME.answers to write.
import exec
import file_details
import io
import net
import ./lines { Inbox }
import ./presence { Answer }

pub fn prompts_path(folder: Path, name: Str) -> Path { "{folder}/{name}.prompts" }
pub fn answers_path(folder: Path, name: Str) -> Path { "{folder}/{name}.answers" }

pub type Desk { prompts: net.Conn, answers: Inbox }

pub data NotOwnPipe { path: Text }

pub NotOwnPipe is Shown {
  fn text(self) -> Text { "{@path} has to be a named pipe with no other name" }
}

pub fn Desk.open(folder: Path, name: Str) -> Desk {
  Desk {
    prompts: open_pipe(prompts_path(folder, name)),
    answers: Inbox.new(open_pipe(answers_path(folder, name))),
  }
}

// A pipe that's already there keeps its owner and mode, so each can belong to its person's account.
fn open_pipe(path: Path) -> net.Conn {
  file_details.make_pipe(path, 0o600) catch io.Error { reason: :exists, .. } {}

  // Through a link, two people could share one pipe.
  found = file_details.metadata(path, false) else fail io.error(path, :missing)
  if found.kind is not :pipe or found.links != 1 { fail NotOwnPipe { path: path.display() } }

  // With both ends held here, people can come and go without the pipe ever closing.
  match Exec.open_stream(path, :both) {
    :ok(pipe) => pipe
    :failed(reason) => fail io.error(path, reason)
  }
}

pub fn Desk.awaited(self) -> exec.Awaited { :readable(@answers.pipe.id()) }

pub fn Desk.receive(edit self) -> List<Answer> {
  @answers.receive().map(line => match line {
    :whole(bytes) => presence.parse_answer(bytes)
    :too_long => :unreadable
  })
}

// Never waits. If the pipe is full, nobody is reading, so its old messages make way for this one.
pub fn Desk.say(self, message: Str) {
  if Net.write_some(@prompts, message) == :sent(message.size) { return }
  discard_unread(@prompts)
  _ = Net.write_some(@prompts, message)
}

pub fn discard_unread(pipe: net.Conn) {
  var unread = List<u8>()
  _ = Net.read_some(pipe, edit unread, 1 << 20)
}
