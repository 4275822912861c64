#!/usr/bin/env python3
"""The system refuses to pause or to kill one of the script's processes."""
import os
import signal
from line_rig import expect_turns, logged, start_making_ready, start_on_line
from refusal_rig import (CANNOT_KILL, expect_lingerers, lingering, refuse_both, refuse_kills,
                         refuse_stops, run_tests_if_possible, survivors_of)
from rig import (LONG, PRELUDE, events, expect_last_events, expect_still, expect_working, read,
                 start_working, write)

WORKER = "setsid -w sh -c 'echo $$ >> pids; while :; do echo script >> notes; sleep 0.02; done'"


def test_a_script_that_cannot_be_paused_is_killed():
    write("worker", PRELUDE + 'work "$1"\n', 0o755)
    run, bo = start_working(LONG, "setsid ./worker out & wait", preexec_fn=refuse_stops)
    bo.send("leave")
    run.expect_exit(125)
    expect_still("out")
    assert "run ended: an error: can't signal the script's process" in run.report()
    assert "bo left" in run.report() and "LAPSE in stage warm-up" in run.report(), run.report()


def test_the_report_says_if_a_process_could_not_be_killed():
    write("worker", PRELUDE + 'echo $$ > pid; work "$1"\n', 0o755)
    run, bo = start_working(LONG, "setsid ./worker out & wait", preexec_fn=refuse_both)
    try:
        run.process.terminate()
        run.expect_exit(-signal.SIGTERM)
        expect_working("out")
        bo.hear("WARNING: some of the script's processes may still be running")
        assert "may still be running" in run.report()
    finally:
        os.kill(int(read("pid")), signal.SIGKILL)


def test_the_line_is_made_safe_once_a_script_that_cannot_be_paused_is_dead():
    run, ann = start_on_line(preexec_fn=refuse_stops, safe="cp notes before; sleep 0.5")
    ann.send("leave")
    run.expect_exit(125)
    assert "the line is safe" in run.report() and read("notes") == read("before")


def test_a_paused_script_that_cannot_be_killed_stays_paused():
    with lingering():
        run, ann = start_on_line(script=WORKER, preexec_fn=refuse_kills)
        ann.send("leave")
        run.reports("the line is safe")
        run.process.terminate()
        run.expect_exit(-signal.SIGTERM)
        expect_turns("script safe")


def test_make_safe_runs_beside_a_make_ready_that_cannot_be_killed():
    with lingering() as linger:
        run, ann = start_making_ready(script=WORKER, ready=f"echo ready >> notes; {linger}",
                                      preexec_fn=refuse_kills)
        expect_lingerers(2)
        ann.send("leave")
        run.expect_exit(125)
        assert logged() == ["safe a", "ready a", "safe a"]
        assert survivors_of("make-ready") in events(run) and CANNOT_KILL in events(run)
        expect_last_events(run, "run ended: make-safe failed")
        expect_turns("script safe ready safe")


def test_a_make_safe_that_leaves_something_running_has_not_succeeded():
    with lingering() as linger:
        run, _ = start_on_line(script="echo script >> notes; exit 7", safe=f"{linger} &",
                               preexec_fn=refuse_kills)
        run.expect_exit(125)
        assert "the line may not be safe: timed out" in run.report()


run_tests_if_possible(globals())
