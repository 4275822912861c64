#!/usr/bin/env python3
"""Killing one of the script's processes doesn't wake another."""
import os
import random
import shlex
import signal
from line_rig import begin
from rig import eventually, parent_of, read, run_tests, start_idlers, write

STEP = "#!/bin/bash\ntrap 'echo moved >> cleanup' EXIT\necho > begun\nwhile :; do sleep .05; done\n"
IN_A_SESSION = "setsid -w sh -c 'timeout 30 ./step; :'"
ON_A_TERMINAL = "script -qec ./step log"


def start_stepping(script, **options):
    write("step", STEP, 0o755)
    write("begun", "")
    run, ann = begin(script=script, safe="", **options)
    ann.confirm()
    eventually("the step", lambda: read("begun"))
    return run, ann


def interrupt_a_pause(line):
    run, ann = start_stepping(line)
    ann.send("leave")
    run.reports("the line is safe")
    run.process.send_signal(signal.SIGINT)
    run.expect_exit(-signal.SIGINT)


def end_by_a_lapse(line):
    run, ann = start_stepping(f"stage b; {line}")
    ann.send("leave")
    run.expect_exit(124)


def interrupt_its_work(line):
    run, _ = start_stepping(line)
    run.process.send_signal(signal.SIGINT)
    run.expect_exit(-signal.SIGINT)


def kill_the_keeper_in_a_pause(line):
    run, ann = start_stepping(f"echo $$ > pid; ({line}; :); :")
    ann.send("leave")
    run.reports("the line is safe")
    os.kill(parent_of(int(read("pid"))), signal.SIGKILL)
    run.expect_exit(128 + signal.SIGKILL)


def cut_make_ready_short(line):
    run, ann = start_stepping("echo > begun; sleep 100", ready=line)
    ann.send("leave")
    run.reports("the line is safe")
    write("begun", "")
    ann.restart()
    eventually("the step", lambda: read("begun"))
    ann.send("leave")
    run.reports("the line is safe", 2)
    run.process.terminate()
    run.expect_exit(-signal.SIGTERM)


def expect_no_cleanup(end, line):
    end(line)
    assert not os.path.exists("cleanup"), f"{end.__name__} let a step go on in: {line}"


def test_a_step_in_a_session_or_on_a_terminal_of_its_own():
    start_idlers(300)
    for line in [IN_A_SESSION, ON_A_TERMINAL] * 20:
        for end in [interrupt_a_pause, end_by_a_lapse]:
            expect_no_cleanup(end, line)


# Ways for one shell line to run another.
LAYERS = [
    "sh -c {}; echo went on >> cleanup",
    "setsid -w sh -c {}",
    "timeout 30 sh -c {}",
    "script -qec {} /dev/null",
    "(sh -c {} &); sleep 30",
    "bash -c 'set -m; sh -c \"$0\" | cat & wait' {}",
]


def test_a_step_however_it_is_nested_and_however_it_is_ended():
    draw = random.Random(1)
    for _ in range(30):
        line = "./step"
        for layer in draw.choices(LAYERS, k=draw.randint(1, 5)):
            line = layer.format(shlex.quote(f"{line}; :"))
        for end in [interrupt_a_pause, end_by_a_lapse, interrupt_its_work,
                    kill_the_keeper_in_a_pause, cut_make_ready_short]:
            expect_no_cleanup(end, line)


run_tests(globals())
