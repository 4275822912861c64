#!/usr/bin/env python3
"""make-ready never runs unattended, even when the wrapper is stopped or slow."""
import os
import signal
import time
from line_rig import begin, expect_turns, logged, start_making_ready, start_on_line
from rig import (BRIEF_TIMES, SOON_STALE, answer_during_a_slow_write, expect_still, expect_working,
                 read, run_tests, slow_report, write)


def test_the_watchdog_halts_it():
    run, _ = start_making_ready(times=BRIEF_TIMES, ready="note ready 4")
    run.process.send_signal(signal.SIGSTOP)
    time.sleep(2.9)
    expect_still("notes")
    run.process.send_signal(signal.SIGCONT)
    run.reports("LAPSE", 2)
    run.reports("the line is safe", 2)
    expect_turns("script safe ready safe")


def test_a_stall_is_no_lapse_while_the_crew_lasts_and_the_script_stays_paused():
    run, _ = start_making_ready(
        script="echo $$ > pid; echo script > notes; work out",
        ready="until [ -e enough ]; do note ready 0.2; done",
        commands="make-safe 3s: ./safe\nmake-ready 1m: ./ready\n")
    run.process.send_signal(signal.SIGSTOP)
    os.killpg(int(read("pid")), signal.SIGCONT)
    time.sleep(3)
    expect_still("out")
    expect_working("notes")
    run.process.send_signal(signal.SIGCONT)
    time.sleep(0.5)
    write("enough", "")
    expect_working("out")
    assert run.report().count("LAPSE") == 1, run.report()


def test_it_is_not_started_once_its_crew_is_stale():
    run, ann = start_on_line(times=SOON_STALE)
    ann.send("leave")
    run.reports("the line is safe")
    answer_during_a_slow_write(ann, "restart")
    run.reports("confirmations went stale")
    run.reports("the line is safe", 2)
    assert logged() == ["safe a", "safe a"]


def test_a_lapse_before_the_launch_needs_both_commands_too():
    run, ann = begin(times=SOON_STALE, ready="note ready 0.3")
    answer_during_a_slow_write(ann)
    run.reports("confirmations went stale")
    run.reports("the line is safe")
    ann.restart()
    ann.confirm()
    expect_turns("safe ready script")


def test_a_slow_write_of_its_success_needs_no_second_restart():
    run, ann = start_making_ready(times=SOON_STALE)
    with slow_report():
        time.sleep(3)
    run.reports("the line is ready")
    expect_still("notes")
    ann.confirm()
    expect_turns("script safe ready script")


run_tests(globals())
