#!/usr/bin/env python3
"""A process that outlives its kill is waited for once, and blamed only on whatever started it.
make-safe runs beside it, but never succeeds."""
import os
import signal
from line_rig import expect_turns, logged, start_making_ready, start_on_line
from refusal_rig import (CANNOT_KILL, LINGER, expect_lingerers, lingering, refuse_both,
                         refuse_kills, run_tests_if_possible, survivors_of)
from rig import eventually, expect_last_events, parent_of, read


def test_a_survivor_of_make_ready_is_not_waited_for_again_with_the_script():
    with lingering() as linger:
        run, _ = start_making_ready(script="echo $$ > pid; echo script >> notes; exec sleep 100",
                                    ready=f"echo $PPID > minder; echo ready >> notes; {linger}",
                                    preexec_fn=refuse_kills)
        expect_lingerers(1)
        keeper = parent_of(int(read("minder")))
        run.process.terminate()
        eventually("make-ready's keeper to give up", lambda: not os.path.exists(f"/proc/{keeper}"))
        os.kill(int(read("pid")), signal.SIGKILL)  # The filter keeps the wrapper from doing this.
        run.expect_exit(125)
        expect_last_events(run, survivors_of("make-ready"), "the line is being made safe",
                           CANNOT_KILL, "run ended: stopped by signal 15")


def test_a_make_safe_that_is_under_way_is_not_blamed_for_the_script():
    with lingering() as linger:
        run, ann = start_on_line(script=f"echo script >> notes; {linger}", preexec_fn=refuse_kills)
        expect_lingerers(1)
        ann.send("leave")
        expect_turns("script safe")
        run.process.terminate()
        run.expect_exit(125)
        expect_last_events(run, "the line is being made safe", survivors_of("the script"),
                           CANNOT_KILL, "run ended: stopped by signal 15")


def test_make_safe_is_not_blamed_for_what_a_survivor_leaves_behind():
    with lingering() as linger:
        script = f"(echo script >> notes; until [ -e begun ]; do sleep 0.02; done; {linger} &) & wait"
        run, _ = start_on_line(script=script, safe="echo > begun; sleep 1.5",
                               preexec_fn=refuse_both)
        run.process.terminate()
        run.expect_exit(125)
        assert read("pids")
        expect_last_events(run, "the line is being made safe", CANNOT_KILL,
                           "run ended: stopped by signal 15")


def expect_make_safe_beside_the_script(safe, *warnings):
    with lingering() as linger:
        run, _ = start_on_line(script=f"echo script >> notes; {linger}", safe=safe,
                               preexec_fn=refuse_kills)
        expect_lingerers(1)
        run.process.terminate()
        run.expect_exit(125)
        assert logged() == ["safe a"]
        expect_last_events(run, survivors_of("the script"), "the line is being made safe", *warnings,
                           "run ended: stopped by signal 15")


def test_make_safe_runs_beside_a_script_that_cannot_be_killed():
    expect_make_safe_beside_the_script("exit 0", CANNOT_KILL)


def test_a_make_safe_that_fails_beside_it_gives_its_own_reason():
    expect_make_safe_beside_the_script("exit 3", "WARNING: the line may not be safe: exit code 3")


def test_a_make_safe_that_leaves_its_own_survivor_too_has_timed_out():
    expect_make_safe_beside_the_script(f"{LINGER} &", survivors_of("make-safe"),
                                       "WARNING: the line may not be safe: timed out")


run_tests_if_possible(globals())
