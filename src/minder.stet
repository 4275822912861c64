// A process that runs make-safe or make-ready once, logs its output, and prints the verdict. So the
// command keeps to its limit, and is judged fairly, even while the wrapper is stopped or stuck.
import error
import exec
import io
import json
import net
import sockets
import tasks
import unix
import ./boot_clock { tick }
import ./plan { LineCommand }
import ./signals
import ./verdict { Verdict }

// A minder gets its order on standard input, and the run's folder in this variable. As arguments,
// they'd be found by a command that searches command lines, as `pkill -f` does. The folder can't be
// in the order, since package.stet has to name where it comes from.
const folder_variable = "ATTENDED_FOLDER"

pub data Order { program: Text, arguments: List<Text>, micros: Int, stage: Text }

Order is json.Json

// How long a minder may go without reading any more of its order.
const time_to_read = 1s

// Starts a minder, and gives it its order.
pub fn start(command: LineCommand, stage: Str, folder: Path) -> exec.Child? {
  LineCommand { limit, program, arguments } = command
  order = Order { program, arguments, micros: limit.micros(), stage }
  options = exec.Start {
    input: :pipe,
    output: :pipe,
    settings: [exec.any_env(folder_variable, exec.path_argument(folder))],
    input_permit: exec.any_input(),
    // Whatever the command starts is killed when the minder ends, or when this program does.
    group: :tree(0s),
  }

  :started(child) = exec.start("/proc/self/exe minder", options) else return none
  input = Exec.stream(child, :input) else panic("the input is a pipe")
  if not send_all(input, json.encode(order)) { return none }
  Net.close(input)
  child
}

// A very long order doesn't fit in the pipe. Returns false if the minder stops reading it.
fn send_all(input: net.ConnId, order: [u8]) -> Bool {
  var unsent = order, last_sent = boot_clock.now()
  while Net.write_some(input, unsent) is :sent(count) {
    unsent = unsent[count..]
    if unsent.is_empty() { return true }
    if count > 0 {
      last_sent = boot_clock.now()
    } else if boot_clock.now() - last_sent > time_to_read {
      break
    }

    boot_clock.wait_for_any([:writable(input)], boot_clock.tick)
  }

  false
}

// The minder's own work. Only main may turn the plan's words into a command.
pub fn follow_order(command_for: fn(Order) -> Command) {
  order = json.decode<Order>(io.read_stdin().utf8_lossy())
  folder = Env.get(folder_variable) else fail error.other("the minder has no folder")
  command = command_for(order)

  // A signal that's meant for the wrapper may come here too, as from `kill $(pidof main)`.
  outcome = sockets.receive_signals(signals.deadly(), _ => {
    run(command, 1us * order.micros, order.stage, "{folder}/commands.log")
  })

  Console.print(json.encode(outcome))
}

fn run(command: Command, limit: Duration, stage: Str, log: Path) -> Verdict {
  options = exec.Start {
    // If it wrote to the log itself, a full disk could make it fail before it had stopped the line.
    output: :pipe,
    error: :same_as_output,
    env: [exec.Variable { name: "ATTENDED_STAGE", value: stage }],
    settings: [exec.unset(folder_variable)],
    group: :new_session,
  }

  :started(child) = exec.start(command, options) else return :failed(:cannot_run)
  deadline = boot_clock.now() + limit
  output = Exec.stream(child, :output) else panic("the output is a pipe")
  while not Exec.has_ended(child) {
    time_left = deadline - boot_clock.now()
    if time_left <= 0s { return :failed(:timed_out) }  // Dropping the child kills it.

    var targets: List<exec.Awaited> = [:child(child.id())]
    if copy_output(output, log) { targets.push(:readable(output)) }
    boot_clock.wait_for_any(targets, min(time_left, tick))
  }

  _ = copy_output(output, log)
  match exec.wait_for_end(child) {
    :exited(0) => :succeeded
    :exited(code) => :failed(:exited(code))
    :killed(signal) => :failed(:killed(signal))
    :gone | :timed_out => :failed(:cannot_run)
  }
}

// The most that a pipe can hold. Stopping there keeps a flood from delaying the time limit.
const pipe_bytes = 1 << 20

// Logs the output that has come, and returns whether there may be more.
fn copy_output(output: net.ConnId, log: Path) -> Bool {
  var bytes = List<u8>(), is_open = true
  while is_open and bytes.size < pipe_bytes {
    match Net.read_some(output, edit bytes, pipe_bytes) {
      :ok(count) => if count == 0 { break }
      :closed | :broken => is_open = false
    }
  }

  add_to_log(log, bytes) catch _ {}  // The line matters more than the log.
  is_open
}

// It waits for neither a lock nor a sync, nor for a named pipe's reader.
fn add_to_log(log: Path, bytes: [u8]) {
  if io.stat(log) is some(found) and found.kind is not :file { return }
  if FileControl.open_append(:path(log), 0o666) is :ok(file) { _ = FileControl.append(file, bytes) }
}
