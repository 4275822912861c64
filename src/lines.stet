// Makes pipes, and reads lines from them without ever waiting or letting the writer use up memory.
import error
import exec
import net

pub type Line = whole(List<u8>) | too_long

// Little is read at a time, so that a flood on one pipe doesn't keep the others waiting.
const read_bytes = 512
const max_line_bytes = 1 << 16

pub type Splitter { partial: List<u8> = [], is_too_long: Bool = false }

pub fn Splitter.new() -> Splitter { Splitter {} }

pub fn Splitter.add(edit self, bytes: [u8]) -> List<Line> {
  var lines = List<Line>()
  for byte in bytes {
    if byte == '\n' {
      lines.push(if @is_too_long { :too_long } else { :whole(@partial) })
      self = Splitter {}
    } else if @partial.size < max_line_bytes {
      @partial.push(byte)
    } else {
      @is_too_long = true
    }
  }

  lines
}

pub fn new_pipe() -> (net.Conn, net.Conn) {
  match Exec.pipe() {
    :ok(read_end, write_end) => (read_end, write_end)
    :failed(reason) => fail error.other("can't make a pipe: {reason}")
  }
}

pub type Inbox {
  pub readonly pipe: net.Conn,
  pub readonly is_closed: Bool = false,
  splitter: Splitter = Splitter {},
}

pub fn Inbox.new(take pipe: net.Conn) -> Inbox { Inbox { pipe } }

// Returns the lines that one read completes.
pub fn Inbox.receive(edit self) -> List<Line> {
  var bytes = List<u8>()
  if Net.read_some(@pipe, edit bytes, read_bytes) is :closed | :broken { @is_closed = true }
  @splitter.add(bytes)
}
