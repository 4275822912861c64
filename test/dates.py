#!/usr/bin/env python3
"""The report says when make-safe really started, however late that was."""
import re
import signal
import time
from line_rig import start_making_ready, start_on_line
from refusal_rig import expect_lingerers, lingering, refuse_kills, run_tests_if_possible
from rig import read, seconds, time_of

SAFE = "date +%s.%N >> starts"
TIMES = "prompt-every 1s\nfresh-for 1s\nwarn-after 1s\nlapse-after 2s\n"


def expect_true_dates(run):
    lines = re.findall(r"^(\S+)Z  (.*)", run.report(), re.MULTILINE)
    assert lines == sorted(lines, key=lambda line: line[0]), run.report()
    dates = [seconds(date) for date, event in lines if event == "the line is being made safe"]
    starts = [float(start) for start in read("starts").split()]
    assert len(dates) == len(starts) > 0, run.report()
    for date, start in zip(dates, starts):
        assert abs(start - date) < 0.5, f"it started {start - date:.1f}s after its date"


def stall(run):
    run.process.send_signal(signal.SIGSTOP)
    time.sleep(6)


def test_a_wrapper_that_was_stopped():
    run, _ = start_on_line(times=TIMES, safe=SAFE)
    stall(run)
    run.process.send_signal(signal.SIGCONT)
    run.reports("the line is safe")
    expect_true_dates(run)
    assert 1 <= time_of(run, "LAPSE") - time_of(run, "stage a started") <= 2.001


def test_a_script_that_cannot_be_killed():
    with lingering() as linger:
        run, _ = start_on_line(script=f"echo script >> notes; {linger}", safe=SAFE,
                               preexec_fn=refuse_kills)
        expect_lingerers(1)
        run.process.terminate()
        run.expect_exit(125)
        expect_true_dates(run)


def test_a_run_that_was_ended_while_the_wrapper_was_stopped():
    run, _ = start_on_line(times=TIMES, safe=SAFE)
    stall(run)
    run.process.terminate()
    run.process.send_signal(signal.SIGCONT)
    run.expect_exit(-signal.SIGTERM)
    expect_true_dates(run)


def test_a_make_ready_that_cannot_be_killed():
    with lingering() as linger:
        run, ann = start_making_ready(script=f"echo script >> notes; {linger}",
                                      safe=f"{SAFE}; note safe 0.1",
                                      ready=f"echo ready >> notes; {linger}",
                                      preexec_fn=refuse_kills)
        expect_lingerers(2)
        ann.send("leave")
        run.expect_exit(125)
        expect_true_dates(run)


run_tests_if_possible(globals())
