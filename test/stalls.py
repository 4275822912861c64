#!/usr/bin/env python3
"""The script halts even when the wrapper itself can't act."""
import os
import re
import signal
import time
from rig import (LONG, SHORT, Person, clog, eventually, expect_still, expect_working, run_tests,
                 slow_report, start_working, time_of)


def test_ctrl_z_is_a_lapse():
    run, bo = start_working(LONG)
    run.process.send_signal(signal.SIGTSTP)
    run.reports("LAPSE in stage warm-up: Ctrl-Z was pressed")
    expect_still("out")
    bo.restart()
    expect_working("out")


def test_a_stopped_wrapper_leaves_no_script_running_and_accepts_no_late_answer():
    run, bo = start_working(SHORT)
    code = bo.code()
    run.process.send_signal(signal.SIGSTOP)
    bo.send(f"restart {code}")
    time.sleep(5)
    expect_still("out")

    run.process.send_signal(signal.SIGCONT)
    bo.hear("^refused: that code is old")
    expect_still("out")
    bo.restart()
    expect_working("out")
    run.process.terminate()
    run.expect_exit(-signal.SIGTERM)
    assert float(re.search(r"bo as operator \((.*)s\)", run.report())[1]) <= 4


def stall_through_a_handover():
    plan = SHORT.replace("lapse-after 4s", "lapse-after 8s")
    run, bo = start_working(plan)
    time.sleep(5)
    ann = Person("ann")
    ann.confirm()
    ann.confirm()  # This prompt is new, so she has seconds left when the wrapper goes on.
    run.process.send_signal(signal.SIGSTOP)
    time.sleep(4)
    expect_still("out")
    return run, bo


def test_a_stall_is_a_lapse_even_if_someone_could_have_taken_over():
    run, bo = stall_through_a_handover()
    run.process.send_signal(signal.SIGCONT)
    run.reports("LAPSE in stage warm-up: the wrapper stalled")
    expect_still("out")
    bo.restart()
    expect_working("out")


def test_a_stall_is_reported_even_if_the_run_is_ended_during_it():
    run, _ = stall_through_a_handover()
    run.process.terminate()
    run.process.send_signal(signal.SIGCONT)
    run.expect_exit(-signal.SIGTERM)
    assert "LAPSE in stage warm-up: the wrapper stalled" in run.report(), run.report()


def test_a_run_that_is_ended_during_a_stall_reports_what_happened_meanwhile():
    run, _ = start_working(SHORT)
    run.process.send_signal(signal.SIGSTOP)
    time.sleep(5)
    run.process.terminate()  # A shell's `kill %1` sends both of these.
    run.process.send_signal(signal.SIGCONT)
    run.expect_exit(-signal.SIGTERM)
    assert "LAPSE in stage warm-up: nobody is attending" in run.report(), run.report()
    assert time_of(run, "run ended") - time_of(run, "stage warm-up started") >= 5
    shift_end = re.search(r"to (\S+)  bo as operator", run.report())[1]
    assert f"{shift_end}  LAPSE" in run.report()


def test_a_console_that_nobody_reads_leaves_no_script_running():
    unread, console = os.pipe()
    start_working(SHORT, stderr=console)
    clog(console)
    time.sleep(5)
    expect_still("out")


def test_a_script_is_killed_before_the_summary_is_shown():
    _unread, console = os.pipe()
    run, _ = start_working(LONG, stderr=console)
    clog(console)
    with slow_report():
        run.process.terminate()
        time.sleep(1)
        expect_still("out")
    run.reports("run ended")


def test_the_run_ends_if_its_watchdog_does():
    run, _ = start_working(LONG)
    eventually("the watchdog", lambda: run.helper("watchdog"))
    os.kill(run.helper("watchdog"), signal.SIGKILL)
    run.expect_exit(125)
    expect_still("out")
    assert "the watchdog has ended" in run.report()


run_tests(globals())
