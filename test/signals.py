#!/usr/bin/env python3
"""A signal that would end the wrapper ends the run as SIGTERM does."""
import signal
from line_rig import are_gone, expect_turns, logged, start_working
from rig import Person, run_tests, write


def expect_an_orderly_end(number):
    run, ann = start_working(script="echo $$ > pid; note script 100",
                             safe="echo safe >> notes; until [ -e enough ]; do sleep 0.02; done",
                             commands="make-safe 30s: ./safe\n")
    crew = [ann, Person("bo")]
    run.process.send_signal(number)
    ann.hear("Z  the line is being made safe")
    expect_turns("script safe")
    assert are_gone("pid")
    run.process.send_signal(number)
    write("enough", "")
    run.expect_exit(-number)
    for person in crew:
        person.hear("Z  the line is safe$")
        person.hear(f"Z  run ended: stopped by signal {number}$")
    assert logged() == ["safe a"] and "ann as operator (" in run.report()


def test_sigusr1():
    expect_an_orderly_end(int(signal.SIGUSR1))


run_tests(globals())
