#!/usr/bin/env python3
"""The script is in its earlier stage until it's granted the next."""
import re
import signal
import time
from line_rig import expect_turns, logged, start_on_line
from rig import (Person, events, eventually, expect_working, read, run_side_by_side, shifts,
                 slow_report, time_of)

WAITING = "stage b is waiting for fresh confirmations: safety"
STARTED = "stage b started: cy as safety"
LAPSE = "LAPSE in stage a: nobody is attending as operator; the script is paused"


def ask_for_b(kind):
    run, ann = start_on_line(
        script="echo b >&3; cat <&4 > granted & note script 100", safe="note safe 0.1",
        cast=f"person ann: operator\nperson cy: safety\nstage a: operator\nstage b {kind}: safety\n",
        commands="make-safe 3s: ./safe\n")
    run.reports(WAITING)
    return run, ann, Person("cy")


def the_new_crew_breaks_up(kind):
    run, _, cy = ask_for_b(kind)
    cy.send(f"{cy.code()}\nleave")
    run.reports("cy left")
    time.sleep(0.3)
    assert events(run)[3:] == [WAITING, STARTED, "cy left", WAITING], run.report()
    assert read("granted") == "" and logged() == []
    expect_working("notes")

    cy.confirm()
    assert cy.hear(r"^prompt \S+ \((.*); your")[1] == "stage b is running; you are safety"
    eventually("the grant", lambda: read("granted"))
    run.process.terminate()
    run.expect_exit(-signal.SIGTERM)
    assert read("granted") == "granted b\n" and logged() == ["safe b"]
    assert re.search(r"Coverage\n  a\n.*ann as operator.*\n  b\n.*cy as safety.*\nHand", run.report())
    (_, ann_until), (cy_from, _) = shifts(run)
    assert ann_until == cy_from > time_of(run, "cy left") + 0.29


def the_earlier_crew_leaves(kind):
    run, ann, cy = ask_for_b(kind)
    with slow_report():
        cy.confirm()
        time.sleep(0.2)
        ann.send("leave")
        expect_turns("script safe", within=1)
        time.sleep(2.5)
    run.reports("the line is safe")
    cy.confirm()
    time.sleep(0.3)
    assert LAPSE in events(run) and logged() == ["safe a"] and read("granted") == ""
    expect_turns("script safe")
    ann.restart()
    eventually("the grant", lambda: read("granted") == "granted b\n")


run_side_by_side([{f"test_{case.__name__}_{kind}": lambda case=case, kind=kind: case(kind)}
                  for case in [the_new_crew_breaks_up, the_earlier_crew_leaves]
                  for kind in ["", "ends-on-lapse"]])
