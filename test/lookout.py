#!/usr/bin/env python3
"""Looking for stops, or warning of them, causes no lapse and never lets the script run unattended."""
import os
import signal
import time
from rig import (LONG, SHORT, STOPPED, Person, Run, break_report, eventually, expect_still,
                 expect_working, read, run_tests, slow_report, start_working, write)

# It works on throughout, and a child stops once there's a file called stop.
SCRIPT = "sh -c 'until [ -e stop ]; do sleep 0.02; done; kill -STOP $$' & work out"


def start_looking(plan):
    run, bo = start_working(plan, SCRIPT)
    eventually("the lookout", lambda: run.helper("lookout"))
    return run, bo


def test_answers_and_leaving_are_heard_while_a_warning_waits_for_the_report():
    run, bo = start_looking(SHORT)
    ann = Person("ann")
    with slow_report():
        write("stop", "")
        for _ in range(14):
            bo.confirm()
            time.sleep(0.5)
        ann.hear(STOPPED)
        expect_working("out")
        bo.send("leave")
        time.sleep(0.5)
        expect_still("out")
    run.reports("LAPSE")
    assert run.report().count(STOPPED) == read("console").count(STOPPED) == 1
    assert run.report().index(STOPPED) < run.report().index("bo left") < run.report().index("LAPSE")


def test_a_warning_that_cannot_be_written_ends_nothing_and_is_not_lost():
    run, bo = start_looking(LONG)
    break_report()
    write("stop", "")
    bo.hear(STOPPED)
    expect_working("out")
    os.rmdir("run/report.txt")
    eventually("the warning to be written", lambda: STOPPED in read("run/report.txt"))
    assert run.process.poll() is None


def test_a_lookout_that_hangs_holds_nothing_up():
    run, bo = start_looking(SHORT)
    os.kill(run.helper("lookout"), signal.SIGSTOP)
    for _ in range(10):
        bo.confirm()
        time.sleep(0.5)
    assert "LAPSE" not in run.report()
    bo.send("leave")
    run.reports("LAPSE", within=2)
    expect_still("out")


def test_a_lookout_that_dies_is_replaced_without_a_second_warning():
    run, bo = start_looking(LONG)
    os.kill(run.helper("lookout"), signal.SIGKILL)
    write("stop", "")
    run.reports(STOPPED, within=3)
    os.kill(run.helper("lookout"), signal.SIGKILL)
    time.sleep(2)
    assert bo.status() == "stage warm-up is running, but part of the script is stopped"
    assert run.report().count(STOPPED) == 1 and "LAPSE" not in run.report()


def test_a_lookout_does_not_outlive_the_wrapper():
    run, _ = start_looking(LONG)
    lookout = run.helper("lookout")
    run.process.kill()
    time.sleep(2)
    assert not read(f"/proc/{lookout}/cmdline")


def test_new_stages_neither_hold_the_warning_back_nor_repeat_it():
    run = Run(LONG, "sh -c 'kill -STOP $$' & while :; do stage overspeed; stage warm-up; done")
    Person("bo").confirm()
    run.reports(STOPPED, within=3)
    time.sleep(2)
    assert run.report().count(STOPPED) == 1 and run.process.poll() is None


run_tests(globals())
