import ./fake_proc { keeper, proc_folder, stat_file }

with Fs, Disk, FileInfo, FileControl = proc_folder()

fn show_thread(pid: Int, thread: Int, state: Str, switches: Int) {
  Fs.write_file(
    "/proc/{pid}/task/{thread}/status",
    "Name:\tState: T\nState:\t{state} (a word)\nvoluntary_ctxt_switches:\t{switches}\n"
      + "nonvoluntary_ctxt_switches:\t99\n",
  )
}

test "only the script's stops are found, and not one that has just ended or been continued" {
  show_thread(60, 60, "S", 1)
  show_thread(62, 62, each("T", "t"), 2)
  show_thread(70, 70, "T", 3)
  expect find_below(keeper) == [Stop { pid: 62, start_time: 6200, switches: 2 }]
}

test "a zombie is stopped only if it has another thread that is" {
  Fs.write_file("/proc/61/stat", stat_file(61, 60).replace(" T ", " Z "))
  show_thread(61, 61, "Z", 1)
  expect find_below(keeper) == []
  show_thread(61, 63, "T", 2)
  expect find_below(keeper) == [Stop { pid: 61, start_time: 6100, switches: 2 }]
}
