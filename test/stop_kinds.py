#!/usr/bin/env python3
"""Whichever of the script's processes stays stopped, and however, the crew is told."""
import ctypes
import os
import signal
import sys
from rig import SOLO, STOPPED, Person, Run, eventually, read, run_side_by_side, write

PTRACE_SEIZE, PTRACE_INTERRUPT, PTRACE_DETACH = 0x4206, 0x4207, 17

# /proc shows a process whose first thread has ended as a zombie, whatever its others are doing.
VICTIM = f"""#!{sys.executable}
import ctypes, os, signal, sys, threading, time
for stop in [signal.SIGTSTP, signal.SIGTTIN, signal.SIGTTOU]:
    signal.signal(stop, signal.SIG_DFL)
threading.Thread(target=time.sleep, args=[60]).start()
with open("pid", "w") as file:
    file.write(str(os.getpid()))
if "headless" in sys.argv:
    ctypes.CDLL(None).pthread_exit(None)
"""

PLACES = {
    "the_script": "exec ./victim",
    "a_grandchild": "(./victim; true) & work out",
    "another_group": "timeout 60 ./victim & work out",
    "an_orphan": "(./victim &); work out",
    "a_headless_child": "./victim headless & work out",
}


def by_signal(stop):
    return lambda pid: os.kill(pid, stop), lambda pid: os.kill(pid, signal.SIGCONT)


def ptrace(request, pid):
    assert ctypes.CDLL(None).ptrace(request, pid, None, None) == 0


def break_in(pid):
    ptrace(PTRACE_SEIZE, pid)
    ptrace(PTRACE_INTERRUPT, pid)


WAYS = {stop.name: by_signal(stop)
        for stop in [signal.SIGSTOP, signal.SIGTSTP, signal.SIGTTIN, signal.SIGTTOU]}
DEBUGGER = break_in, lambda pid: ptrace(PTRACE_DETACH, pid)


def case(script, stop, resume):
    def test():
        write("victim", VICTIM, 0o755)
        run, ann = Run(SOLO, script), Person("ann")
        ann.confirm()
        eventually("its pid", lambda: read("pid"))
        stop(int(read("pid")))
        run.reports(STOPPED, within=3)
        assert ann.status() == "stage a is running, but part of the script is stopped"
        resume(int(read("pid")))
        eventually("a plain prompt", lambda: ann.status() == "stage a is running", within=3)
        assert run.report().count(STOPPED) == 1 and "LAPSE" not in run.report()

    return test


groups = [{f"test_{place}_and_{way}": case(PLACES[place], *WAYS[way]) for way in WAYS}
          for place in PLACES]

# The system drops the terminal's signals to a process that's alone in a session.
groups.append({
    "test_another_session": case("(setsid ./victim &); work out", *WAYS["SIGSTOP"]),
    "test_a_debugger": case(PLACES["a_grandchild"], *DEBUGGER),
})

run_side_by_side(groups)
