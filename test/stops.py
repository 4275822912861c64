#!/usr/bin/env python3
"""Each lasting stop draws one warning. Brief stops and pauses draw none."""
import signal
import subprocess
import time
from rig import (SHORT, SOLO, STOPPED, Person, Run, eventually, expect_still, expect_working, read,
                 run_tests, start_working, started)


def start_with_a_child(script):
    """In the script, `hold SECONDS` stops the child for that long."""
    child = "sleep 60 & child=$!\nhold() { kill -STOP $child; sleep $1; kill -CONT $child; }\n"
    run, ann = Run(SOLO, child + script), Person("ann")
    ann.confirm()
    return run, ann


def test_two_stops_draw_two_warnings():
    run, ann = start_with_a_child("hold 4; sleep 3; echo > soon; sleep 1; hold 4; sleep 4")
    eventually("the first stop to be long over", lambda: read("soon"))
    assert ann.status() == "stage a is running"
    run.expect_exit(0)
    assert run.report().count(STOPPED) == 2 and "LAPSE" not in run.report(), run.report()


def test_stops_that_overlap_draw_one():
    run, _ = start_with_a_child("hold 2 & sleep 1.9; sleep 60 & child=$!; hold 3")
    run.expect_exit(0)
    assert run.report().count(STOPPED) == 1, run.report()


def test_a_brief_stop_draws_none():
    run, _ = start_with_a_child("hold 0.1; sleep 4")
    run.expect_exit(0)
    assert STOPPED not in run.report()


def test_nor_do_brief_stops_back_to_back_or_someone_elses_process():
    started.append(subprocess.Popen(["sh", "-c", "kill -STOP $$"]))
    run, _ = start_with_a_child("for n in $(seq 20); do hold 0.2; done")
    run.expect_exit(0)
    assert STOPPED not in run.report()


def test_nor_does_the_wrappers_pause():
    run, ann = start_with_a_child("work out")
    expect_working("out")
    ann.send("leave")
    time.sleep(5)
    ann.restart()
    time.sleep(4)
    expect_working("out")
    assert STOPPED not in run.report()


def test_nor_does_the_watchdogs():
    run, bo = start_working(SHORT)
    run.process.send_signal(signal.SIGSTOP)
    time.sleep(6.5)
    expect_still("out")
    run.process.send_signal(signal.SIGCONT)
    run.reports("LAPSE")
    bo.restart()
    time.sleep(1.5)
    expect_working("out")
    assert STOPPED not in run.report()


run_tests(globals())
