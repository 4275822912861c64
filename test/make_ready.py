#!/usr/bin/env python3
"""make-ready runs between a restart and the script, and is attended."""
import signal
import time
from line_rig import expect_turns, logged, start_making_ready, start_on_line
from rig import (STOPPED, Person, events, expect_last_events, expect_still, expect_working,
                 run_tests, shifts, time_of, write)


def test_from_a_lapse_to_the_script_going_on():
    run, ann = start_on_line(safe="until [ -e enough ]; do note safe 1; done")
    ann.send("leave")
    expect_turns("script safe")
    ann.restart()
    ann.hear("^not restarted: the line is still being made safe$")
    write("enough", "")
    ann.hear("Z  the line is safe$")
    expect_still("notes")
    ann.send("")
    ann.hear("stage a is PAUSED until someone sends: restart CODE; the line is safe;")
    ann.restart()
    expect_turns("script safe ready script")
    expect_last_events(run, "LAPSE in stage a: nobody is attending as operator; the script is paused",
                       "the line is being made safe", "the line is safe",
                       "ann restarted stage a: ann as operator",
                       "the line is being made ready", "the line is ready")
    assert logged() == ["safe a", "ready a"] and ann.status() == "stage a is running"
    run.process.terminate()
    run.expect_exit(-signal.SIGTERM)
    assert [start for start, _ in shifts(run)[1:]] == [time_of(run, "ann restarted")]


def test_a_failure_is_a_lapse():
    run, ann = start_making_ready(ready="note ready 1; [ -e tried ] || { echo > tried; exit 3; }")
    run.reports("LAPSE in stage a: make-ready failed (exit code 3); the script is paused")
    run.reports("the line is safe", 2)
    ann.confirm()
    expect_still("notes")
    expect_turns("script safe ready safe")
    ann.restart()
    expect_turns("script safe ready safe ready script")


def test_it_works_through_a_handover_and_is_killed_at_a_lapse():
    run, ann = start_making_ready(ready="note ready 4")
    bo = Person("bo")
    bo.confirm()
    ann.send("leave")
    run.reports("handover in stage a: operator from ann to bo")
    expect_working("notes")
    assert run.report().count("LAPSE") == 1
    bo.send("leave")
    run.reports("the line is safe", 2)
    expect_still("notes")
    expect_turns("script safe ready safe")
    assert "the line is ready" not in events(run)


def test_it_is_killed_when_the_run_ends():
    run, _ = start_making_ready(ready="note ready 100")
    run.process.send_signal(signal.SIGINT)
    run.expect_exit(-signal.SIGINT)
    expect_turns("script safe ready safe")
    expect_last_events(run, "the line is being made ready", "the line is being made safe",
                       "the line is safe", "run ended: stopped by signal 2")


def test_a_crew_that_went_stale_meanwhile_only_has_to_confirm():
    times = "prompt-every 1s\nfresh-for 1s\nwarn-after 7s\nlapse-after 8s\n"
    run, ann = start_making_ready(times=times, ready="note ready 3")
    run.reports("the line is ready")
    time.sleep(1)
    expect_turns("script safe ready")
    assert ann.status() == "stage a is restarting" and STOPPED not in run.report()
    ann.confirm()
    expect_turns("script safe ready script")


run_tests(globals())
