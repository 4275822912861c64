#!/usr/bin/env python3
"""A paused script stays paused while the wrapper is stuck, whatever continues it."""
import os
import signal
import time
from rig import LONG, SHORT, expect_still, expect_working, read, run_tests, start_working

SCRIPT = "echo $$ > pid; work out"


def expect_it_to_stay_paused_until_a_restart(run, bo):
    for _ in range(2):
        os.killpg(int(read("pid")), signal.SIGCONT)
        time.sleep(3)
        expect_still("out")

    run.process.send_signal(signal.SIGCONT)
    run.reports("LAPSE")
    expect_still("out")
    bo.restart()
    time.sleep(1)  # Neither the watchdog nor its old alarms may undo the restart.
    expect_working("out")
    assert run.report().count("LAPSE") == 1, run.report()


def test_after_the_watchdog_paused_it():
    run, bo = start_working(SHORT, SCRIPT)
    run.process.send_signal(signal.SIGSTOP)
    time.sleep(5)
    expect_it_to_stay_paused_until_a_restart(run, bo)


def test_after_the_wrapper_paused_it():
    run, bo = start_working(LONG, SCRIPT)
    bo.send("leave")
    run.reports("LAPSE")
    run.process.send_signal(signal.SIGSTOP)
    expect_it_to_stay_paused_until_a_restart(run, bo)


run_tests(globals())
