// Decides whether part of the script is stopped, from a series of looks at its processes.
import ./stops { Stop }

// What a look shows, beside the one before it. A new stop may yet turn out to be a brief one.
pub type Finding = lasting_stop | new_stop | all_moved

pub fn compare(earlier: Set<Stop>, latest: Set<Stop>) -> Finding {
  claim (result is :lasting_stop) == any stop in latest { earlier.has(stop) }
  claim if latest.is_empty() { result is :all_moved }

  if latest.any(stop => earlier.has(stop)) { return :lasting_stop }

  // A process that was in another stop last time has moved since, even if no look sees it running.
  were_stopped = Set.of(earlier.map(stop => stop.pid))
  if latest.all(stop => were_stopped.has(stop.pid)) { :all_moved } else { :new_stop }
}

// A look takes time, so it can miss both processes when one stops just before another goes on. So
// after one look that finds everything moving, a stoppage is only in doubt.
pub type Stoppage = clear | certain | in_doubt

pub table after(stoppage: Stoppage, finding: Finding) -> Stoppage {
  _        | :lasting_stop => :certain
  _        | :new_stop     => stoppage
  :certain | :all_moved    => :in_doubt
  _        | :all_moved    => :clear
}

// A stoppage begins at a lasting stop and at nothing else, and is over once everything has moved
// twice.
claim every finding: Finding {
  (after(:clear, finding) is not :clear) == (finding is :lasting_stop)
}

claim every stoppage: Stoppage { after(after(stoppage, :all_moved), :all_moved) is :clear }
