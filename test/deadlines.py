#!/usr/bin/env python3
"""The watchdog has the right deadline from the start, and when confirmations differ in age."""
import signal
import time
from rig import (TWO_ROLES, Person, Run, eventually, expect_still, expect_working, read, run_tests,
                 slow_report)

# There's time for one confirmation to be much older than another, and no warning comes between.
LAPSE_AFTER = 8
PLAN = f"prompt-every 6s\nfresh-for 8s\nwarn-after 7.9s\nlapse-after {LAPSE_AFTER}s\n" + TWO_ROLES


def let_ann_fall_behind():
    """Both confirm, and later only bo does. Returns bo, and a time when ann has run out."""
    ann, bo = Person("ann"), Person("bo")
    bo.confirm()
    ann.confirm()
    ann_runs_out = time.monotonic() + LAPSE_AFTER
    expect_working("out")
    time.sleep(LAPSE_AFTER / 2)
    bo.confirm()
    bo.confirm()  # A confirmation is as old as its prompt, so it takes a second one to be new.
    return bo, ann_runs_out


def expect_halt_at(moment):
    time.sleep(max(moment + 1 - time.monotonic(), 0))
    expect_still("out")


def test_the_watchdog_goes_by_the_first_of_the_crew_to_run_out():
    run = Run(PLAN, "stage spin; work out")
    _, ann_runs_out = let_ann_fall_behind()
    run.process.send_signal(signal.SIGSTOP)
    expect_halt_at(ann_runs_out)


def test_a_wrapper_that_gets_stuck_announcing_a_handover_halts_by_the_new_crew():
    run = Run(PLAN, "work out")
    bo, ann_runs_out = let_ann_fall_behind()
    time.sleep(max(ann_runs_out - 2 - time.monotonic(), 0))
    with slow_report():
        bo.send("leave")
        expect_halt_at(ann_runs_out)
    run.reports("operator from bo to ann")


def test_a_wrapper_that_is_stopped_just_as_the_script_is_launched():
    run, bo = Run(PLAN, "work out"), Person("bo")
    code = bo.code()
    runs_out = time.monotonic() + LAPSE_AFTER
    run.process.send_signal(signal.SIGSTOP)
    bo.send(code)

    def let_it_run_for_an_instant():
        run.process.send_signal(signal.SIGCONT)
        time.sleep(0.00005)
        run.process.send_signal(signal.SIGSTOP)

    eventually("the launch", lambda: read("out") or let_it_run_for_an_instant())
    expect_halt_at(runs_out)
    run.process.send_signal(signal.SIGCONT)
    run.reports("LAPSE")
    bo.restart()
    expect_working("out")


run_tests(globals())
