#!/usr/bin/env python3
"""A signal that would end the wrapper ends the run as SIGTERM does."""
import os
import resource
import signal
import time
from line_rig import expect_turns, logged, start_on_line
from rig import Person, are_gone, expect_working, read, run_tests, write


def expect_an_orderly_end(number):
    run, ann = start_on_line(script="echo $$ > pid; note script 100",
                             safe="echo $PPID > minder; echo safe >> notes\n"
                                  "until [ -e enough ]; do sleep 0.02; done",
                             commands="make-safe 30s: ./safe\n")
    crew = [ann, Person("bo")]
    run.process.send_signal(number)
    ann.hear("Z  the line is being made safe")
    expect_turns("script safe")
    assert are_gone("pid")
    for pid in [run.process.pid, int(read("minder"))]:  # As from `kill $(pidof main)`.
        os.kill(pid, number)
    write("enough", "")
    run.expect_exit(-number)
    for person in crew:
        person.hear("Z  the line is safe$")
        person.hear(f"Z  run ended: stopped by signal {number}$")
    assert logged() == ["safe a"] and "ann as operator (" in run.report()


def numbers(names):
    return {int(signal.Signals[f"SIG{name}"]) for name in names.split()}


HARMLESS = numbers("CHLD CONT URG WINCH PIPE XFSZ")
STOPS = numbers("STOP TSTP TTIN TTOU")
UNCATCHABLE = numbers("KILL ABRT TRAP ILL BUS FPE SEGV SYS") | {16}


def test_a_signal_that_would_not_end_the_wrapper_does_not_end_the_run():
    def shield():
        signal.signal(signal.SIGUSR1, signal.SIG_IGN)
        signal.signal(signal.SIGRTMAX, signal.SIG_IGN)

    run, _ = start_on_line(preexec_fn=shield)
    for number in HARMLESS | numbers("USR1 RTMAX"):
        run.process.send_signal(number)
    time.sleep(0.5)
    expect_working("notes")
    assert run.process.poll() is None and logged() == []


resource.setrlimit(resource.RLIMIT_CORE, (0, 0))
run_tests(globals())
run_tests({f"test_signal_{number}": lambda number=number: expect_an_orderly_end(int(number))
           for number in signal.valid_signals() - HARMLESS - STOPS - UNCATCHABLE})
