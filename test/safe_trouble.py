#!/usr/bin/env python3
"""make-safe starts in time, and keeps to its limit, whatever else goes wrong."""
import os
import signal
import time
from line_rig import expect_turns, logged, start_on_line
from rig import (BRIEF_TIMES, are_gone, break_report, clog, eventually, expect_last_events,
                 expect_still, parent_of, read, run_tests, slow_report)


def test_a_leave_while_the_report_is_locked():
    run, ann = start_on_line()
    with slow_report():
        ann.send("leave")
        expect_turns("script safe", within=1)
        time.sleep(2)
    run.reports("the line is safe")
    expect_last_events(run, "LAPSE in stage a: nobody is attending as operator; the script is paused",
                       "the line is being made safe", "the line is safe")


def test_a_lapse_while_its_warning_is_waiting_for_the_report():
    run, ann = start_on_line(times=BRIEF_TIMES)
    ann.confirm()
    with slow_report():
        expect_turns("script safe", within=3)
    run.reports("the line is safe")


def test_a_report_that_stays_locked_still_ends_the_run():
    run, ann = start_on_line(script="echo $$ > pid; note script 100")
    with slow_report():
        ann.send("leave")
        eventually("the wrapper to give up", lambda: are_gone("pid"))
    run.expect_exit(125)
    assert logged() == ["safe a"] and run.report().count("the line is safe") == 1


def test_a_broken_report_and_log_and_a_console_that_nobody_reads():
    _unread, console = os.pipe()
    run, ann = start_on_line(stderr=console, safe="note safe 1; echo > finished")
    clog(console)
    break_report()
    os.mkfifo("run/commands.log")
    ann.send("leave")
    expect_turns("script safe", within=1)
    run.expect_exit(125)
    assert read("finished")


def test_a_watchdog_that_dies_does_not_cut_it_short():
    run, ann = start_on_line()
    ann.send("leave")
    expect_turns("script safe")
    os.kill(run.helper("watchdog"), signal.SIGKILL)
    run.expect_exit(125)
    assert logged() == ["safe a"] and "the line is safe" in run.report()


def test_a_program_that_has_gone_since_the_run_began():
    run, ann = start_on_line(script="stage b; note script 100")
    os.remove("safe")
    ann.send("leave")
    run.expect_exit(125)
    expect_last_events(run, "WARNING: the line may not be safe: can't be run",
                       "run ended: the script was ended by a lapse")


def test_its_limit_holds_while_the_wrapper_is_stopped():
    run, ann = start_on_line(safe="note safe 100")
    ann.send("leave")
    expect_turns("script safe")
    run.process.send_signal(signal.SIGSTOP)
    time.sleep(3.5)
    expect_still("notes")
    run.process.send_signal(signal.SIGCONT)
    run.reports("WARNING: the line may not be safe: timed out")


def test_a_wrapper_that_wakes_after_the_limit_finds_that_it_succeeded():
    run, ann = start_on_line(safe="setsid sleep 100 & echo $! > pid; note safe 1")
    ann.send("leave")
    expect_turns("script safe")
    run.process.send_signal(signal.SIGSTOP)
    time.sleep(4.5)
    assert are_gone("pid")
    run.process.send_signal(signal.SIGCONT)
    run.reports("the line is safe")


def expect_a_failure(reason, upset):
    run, ann = start_on_line(safe="echo $PPID > minder; note safe 100")
    ann.send("leave")
    expect_turns("script safe")
    upset(int(read("minder")))
    run.expect_exit(125)
    assert f"WARNING: the line may not be safe: {reason}" in run.report(), run.report()
    expect_still("notes")


def test_a_minder_that_gets_stuck():
    expect_a_failure("timed out", lambda minder: os.kill(minder, signal.SIGSTOP))


def test_a_minder_whose_keeper_is_killed():
    expect_a_failure("signal 9", lambda minder: os.kill(parent_of(minder), signal.SIGKILL))


run_tests(globals())
