// The script's process. It asks for a stage by writing its name on descriptor 3, and reads
// "granted NAME" from descriptor 4.
import error
import exec
import net
import unix
import ./killing { Survivors, kill_tree }
import ./lines { Inbox, Line, new_pipe }
import ./pausing { stop_again_every }
import ./processes { Pid, find_keeper }

pub type Script {
  child: exec.Child,
  // It's none if the script ended before it could be looked up.
  pub readonly keeper: Pid?,
  bystanders: List<Int>,
  requests: Inbox,
  replies: net.Conn,
  unread_requests: Deque<Line> = Deque(),
  unsent_reply: List<u8> = [],
  pub readonly last_stopped: Duration? = none,
}

pub data CannotStart { reason: Text }

pub fn Script.start(command: Command) -> Script {
  // Without its keeper a script can't be paused or watched, so it has to have ended.
  claim if succeeds and result.keeper is none {
    last Exec.pid returned pid and (pid <= 1 or Process.is_alive(pid) returned false)
  }

  // If the keeper is killed, what the script has started passes to this program.
  if Exec.adopt_orphans() is :failed(reason) { fail CannotStart { reason: "{reason}" } }
  :ok(bystanders) = Exec.adopted() else fail error.other("can't list this program's children")

  (requests, their_requests) = new_pipe()
  (their_replies, replies) = new_pipe()
  options = exec.Start {
    output: :inherit,
    error: :inherit,
    extra_fds: [their_requests.id(), their_replies.id()],
    input_permit: exec.any_input(),
    // Whatever the script starts is killed when it ends, or when this program does.
    group: :tree(0s),
  }

  match exec.start(command, options) {
    :started(child) => {
      keeper = find_keeper(child)
      Script { child, keeper, bystanders, requests: Inbox.new(requests), replies }
    }
    :not_runnable => fail CannotStart { reason: "it isn't a program, and has no #! line" }
    :failed(reason) => fail CannotStart { reason: "{reason}" }
  }
}

pub fn Script.is_paused(self) -> Bool { @last_stopped is not none }

pub fn Script.pause(edit self, now: Duration) {
  claim @is_paused() and @keeper == old @keeper
  claim @last_stopped == now or @last_stopped == old @last_stopped
  claim before Exec.signal(_, signal, _) { signal is :stop }
  claim if succeeds { pausing.stop_below never failed }

  // It's only taken to be paused already if it was stopped a moment ago.
  claim if succeeds and @keeper is some(root) {
    pausing.stop_below(root) returned _
      or (old @last_stopped is some(at) and now - at < stop_again_every)
  }

  if @last_stopped is some(at) and now - at < stop_again_every { return }
  is_first = not @is_paused()
  @last_stopped = now

  // This stops most scripts at once. The search that follows reports any failure.
  _ = Exec.signal(@child, :stop, true)

  // A fork has to be over before anyone is told of the pause, so the first stop waits for a blocked
  // process. If the repeats did too, one that stayed blocked would hold up the wrapper throughout.
  if @keeper is some(root) { pausing.stop_below(root, awaits_blocked: is_first) }
}

pub fn Script.resume(edit self) {
  claim not @is_paused() and @keeper == old @keeper

  if @last_stopped.take() is not none and @keeper is some(root) { pausing.continue_below(root) }
}

pub fn Script.kill(self, survivors: Survivors) -> Bool { kill_tree(@child, @bystanders, survivors) }

pub fn Script.ending(self) -> exec.StopResult? {
  if Exec.has_ended(@child) { exec.wait_for_end(@child) } else { none }
}

// What to wait for before calling `next_request` again, if anything can come.
pub fn Script.awaited(self) -> exec.Awaited? {
  if @requests.is_closed or not @unsent_reply.is_empty() { return none }
  :readable(@requests.pipe.id())
}

// A script that doesn't read its replies gets no further, once their pipe is full.
pub fn Script.next_request(edit self) -> Line? {
  @send_reply()
  if not @unsent_reply.is_empty() { return none }
  if @unread_requests.is_empty() {
    for line in @requests.receive() { @unread_requests.push_back(line) }
  }

  @unread_requests.pop_front()
}

pub fn Script.grant(edit self, stage: Str) {
  @unsent_reply.extend("granted {stage}\n")
  @send_reply()
}

fn Script.send_reply(edit self) {
  if @unsent_reply.is_empty() { return }
  match Net.write_some(@replies, @unsent_reply) {
    :sent(count) => @unsent_reply.remove_range(0, count)
    :closed | :secured => @unsent_reply.clear()  // The script has closed its end.
  }
}
