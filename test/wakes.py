#!/usr/bin/env python3
"""Killing one of the script's processes doesn't wake another."""
import os
import signal
from line_rig import begin
from rig import eventually, read, run_tests, start_idlers, write

STEP = "#!/bin/bash\ntrap 'echo moved >> cleanup' EXIT\necho > begun\nwhile :; do sleep .05; done\n"
IN_A_SESSION = "setsid -w sh -c 'timeout 30 ./step; :'"
ON_A_TERMINAL = "script -qec ./step log"


def start_stepping(script):
    write("step", STEP, 0o755)
    write("begun", "")
    run, ann = begin(script=script, safe="")
    ann.confirm()
    eventually("the step", lambda: read("begun"))
    return run, ann


def interrupt_a_pause(line):
    run, ann = start_stepping(line)
    ann.send("leave")
    run.reports("the line is safe")
    run.process.send_signal(signal.SIGINT)
    run.expect_exit(-signal.SIGINT)


def end_by_a_lapse(line):
    run, ann = start_stepping(f"stage b; {line}")
    ann.send("leave")
    run.expect_exit(124)


def expect_no_cleanup(end, line):
    end(line)
    assert not os.path.exists("cleanup"), f"{end.__name__} let a step go on in: {line}"


def test_a_step_in_a_session_or_on_a_terminal_of_its_own():
    start_idlers(300)
    for line in [IN_A_SESSION, ON_A_TERMINAL] * 20:
        for end in [interrupt_a_pause, end_by_a_lapse]:
            expect_no_cleanup(end, line)


run_tests(globals())
