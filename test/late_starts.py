#!/usr/bin/env python3
"""The script isn't let go on the strength of a decision that a slow write has made out of date."""
import os
import signal
import time
from rig import (LONG, SOON_STALE, TWO_ROLES, Person, Run, answer_during_a_slow_write, eventually,
                 expect_still, expect_working, run_tests, slow_report, start_working)

PLAN = SOON_STALE + TWO_ROLES


def expect_a_restart_to_be_needed(run, person):
    expect_still("out")
    run.reports("confirmations went stale before the script could go on")
    person.restart()
    expect_working("out")


def test_a_script_is_not_launched_once_its_crew_is_stale():
    run, bo = Run(PLAN, "work out"), Person("bo")
    answer_during_a_slow_write(bo)
    expect_a_restart_to_be_needed(run, bo)


def test_a_script_is_not_continued_once_its_crew_is_stale():
    run, bo = start_working(PLAN)
    answer_during_a_slow_write(bo, "restart")
    expect_a_restart_to_be_needed(run, bo)


def test_a_stage_is_not_granted_once_its_crew_is_stale():
    script = "sleep 2; stage soak; work out"
    run, bo = Run(PLAN + "stage soak: operator\n", script), Person("bo")
    bo.confirm()
    run.reports("stage soak is waiting")
    answer_during_a_slow_write(Person("ann"))
    run.reports("stage soak is waiting", 2)
    expect_still("out")
    bo.confirm()
    expect_working("out")
    assert "LAPSE" not in run.report()


def test_the_stage_that_the_script_is_in_needs_no_fresh_crew():
    run = Run(PLAN, "sleep 3; stage warm-up")
    Person("bo").confirm()
    run.expect_exit(0)


def ask_for_spin():
    """Returns the code with which ann would start it. Each grant is added to the file `granted`."""
    run = Run(LONG, "echo spin >&3; exec cat <&4 > granted")
    ann = Person("ann")
    Person("bo").confirm()
    run.reports("stage spin is waiting")
    eventually("the script to listen", lambda: os.path.exists("granted"))
    return run, ann, ann.code()


def test_a_stage_is_not_granted_after_someone_has_left():
    run, ann, code = ask_for_spin()
    with slow_report():
        ann.send(code)
        time.sleep(0.5)
        ann.send("leave")
    run.reports("stage spin is waiting", 2)
    assert os.path.getsize("granted") == 0 and "LAPSE" not in run.report()


def test_a_stage_is_not_granted_after_ctrl_c():
    run, ann, code = ask_for_spin()
    with slow_report():
        ann.send(code)
        time.sleep(0.5)
        run.process.send_signal(signal.SIGINT)
    run.expect_exit(-signal.SIGINT)
    assert os.path.getsize("granted") == 0


run_tests(globals())
