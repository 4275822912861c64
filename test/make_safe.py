#!/usr/bin/env python3
"""make-safe runs after a lapse, and when a run ends badly."""
import os
import signal
import subprocess
import time
from line_rig import begin, expect_turns, logged, start_on_line
from rig import (LONG_TIMES, TWO_OPERATORS, are_gone, expect_last_events, run_tests, shifts, start,
                 time_of, write)


def test_a_restart_waits_for_the_line_to_be_safe_and_needs_no_make_ready():
    run, ann = start_on_line(commands="make-safe 30s: ./safe\n",
                             safe="until [ -e enough ]; do note safe 0.2; done")
    ann.send("leave")
    expect_turns("script safe")
    ann.restart()
    ann.hear("^not restarted: the line is still being made safe$")
    write("enough", "")
    ann.hear("Z  the line is safe$")
    ann.restart()
    expect_turns("script safe script")
    expect_last_events(run, "the line is safe", "ann restarted stage a: ann as operator")


def expect_one_make_safe(run, code, ending, stage="a"):
    run.expect_exit(code)
    expect_turns("script safe")
    assert logged() == [f"safe {stage}"]
    expect_last_events(run, "the line is being made safe", "the line is safe", f"run ended: {ending}")


def test_a_script_that_exits_with_0():
    run, _ = start_on_line(script="note script 0.3")
    run.expect_exit(0)
    assert logged() == [] and "the line" not in run.report()


def test_a_script_that_exits_with_7():
    run, _ = start_on_line(script="note script 0.3; exit 7")
    expect_one_make_safe(run, 7, "the script exited with code 7")
    [(began, ended)] = shifts(run)
    assert began == time_of(run, "stage a started")
    assert 0 <= time_of(run, "the line is being") - ended < 0.5


def test_a_lapse_that_ends_the_script():
    run, ann = start_on_line(script="stage b; note script 100")
    ann.send("leave")
    expect_one_make_safe(run, 124, "the script was ended by a lapse", "b")


def test_ctrl_c_while_the_script_works():
    run, _ = start_on_line(start_new_session=True)
    os.killpg(run.process.pid, signal.SIGINT)
    expect_one_make_safe(run, -signal.SIGINT, "stopped by signal 2")


def test_ctrl_c_kills_the_script_at_once_but_lets_make_safe_finish():
    run, ann = start_on_line(script="echo $$ > pid; note script 100", start_new_session=True,
                             commands="make-safe 30s: ./safe\n",
                             safe="until [ -e enough ]; do note safe 0.2; done")
    ann.send("leave")
    expect_turns("script safe")
    for each in [signal.SIGINT, signal.SIGINT, signal.SIGTSTP, signal.SIGHUP, signal.SIGTERM]:
        os.killpg(run.process.pid, each)
        time.sleep(0.2)
    assert are_gone("pid")
    write("enough", "")
    expect_one_make_safe(run, -signal.SIGINT, "stopped by signal 2")


def test_ctrl_c_once_the_line_is_safe():
    run, ann = start_on_line()
    ann.send("leave")
    run.reports("the line is safe")
    run.process.send_signal(signal.SIGINT)
    expect_one_make_safe(run, -signal.SIGINT, "stopped by signal 2")


def test_ctrl_c_before_anyone_has_confirmed():
    run, _ = begin()
    run.process.send_signal(signal.SIGINT)
    run.expect_exit(-signal.SIGINT)
    assert logged() == [] and "the line" not in run.report()


def test_a_make_safe_that_fails_ends_the_run():
    run, ann = start_on_line(script="echo $$ > pid; note script 100", safe="note safe 1; exit 3")
    ann.send("leave")
    run.expect_exit(125)
    assert are_gone("pid")
    expect_last_events(run, "WARNING: the line may not be safe: exit code 3",
                       "run ended: make-safe failed")


def test_a_make_safe_that_hangs_is_killed_with_all_that_it_started():
    run, _ = start_on_line(script="note script 0.3; exit 7",
                           safe="setsid sleep 100 & echo $$ $! > pids; sleep 100")
    run.expect_exit(125)
    assert are_gone("pids")
    assert 3 <= time_of(run, "WARNING") - time_of(run, "the line is being") < 4
    expect_last_events(run, "WARNING: the line may not be safe: timed out",
                       "run ended: the script exited with code 7")


def test_a_missing_program_is_refused_before_anyone_is_prompted():
    for job, rest in [("make-safe", ""), ("make-ready", "make-safe 3s: true")]:
        write("plan", f"{LONG_TIMES}{TWO_OPERATORS}{job} 3s: ./missing\n{rest}")
        assert start("check", "plan", stdout=subprocess.DEVNULL).wait() == 0
        process = start("run", "plan", "run", "true", stderr=subprocess.PIPE, text=True)
        assert f"{job} can't be run" in process.stderr.read() and process.wait() == 127
        assert not os.path.exists("run")


run_tests(globals())
