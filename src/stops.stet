// Finds the processes that are stopped, for the lookout.
import io
import ./processes { Entry, Pid, field_of, is_out_of_sight, list_below, read_file, state_of }

// One unbroken stop of one process. Each time that it stops, it gives up its CPU once more, so two
// looks that find equal Stops show that it never ran between them.
pub data Stop { pid: Pid, start_time: Int, switches: Int }

pub fn find_below(root: Pid) -> List<Stop> {
  var stops = List<Stop>()
  for entry in list_below(root) {
    if find_stop(entry) is some(stop) { stops.push(stop) }
  }

  stops
}

fn find_stop(entry: Entry) -> Stop? {
  if entry.state is :active | :blocked { return none }

  // A process whose first thread has ended looks like a zombie, so go by one that's still alive.
  folder: Path = "/proc/{entry.pid}/task"
  threads = io.list_names(folder) catch e {
    if is_out_of_sight(folder, e) { return none }
    fail e
  }

  for thread in ["{entry.pid}"] + threads {
    status = read_file("{folder}/{thread}/status") else continue
    state = state_of(try (try field_of(status, "State")).first())
    if state is :zombie { continue }
    if state is not :stopped { return none }
    switches = try (try field_of(status, "voluntary_ctxt_switches")).to_int()
    return Stop { pid: entry.pid, start_time: entry.start_time, switches }
  }

  none
}
