// A /proc with a small script in it.
import system { FakeDisk }
import ./processes { Pid }

pub const keeper: Pid = 50

// The script is 60, and has started 61 and 62. 70 is someone else's.
const family: List<(Int, Int)> = [(50, 1), (60, 50), (61, 60), (62, 60), (70, 1)]

pub fn stat_file(pid: Int, parent: Int, child_faults: Int = 0) -> List<u8> {
  concat(["{pid} (sh) T {parent} 0 0 0 0 0 0 {child_faults} 0 0 0 0 0 0 0 0 0 0 {pid * 100}\n"])
}

pub fn proc_folder() -> FakeDisk {
  var disk = FakeDisk.new()
  for (pid, parent) in family { disk.files["/proc/{pid}/stat"] = stat_file(pid, parent) }
  disk
}
