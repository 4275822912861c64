#!/usr/bin/env python3
"""When a restart is needed, and what someone is told when theirs is refused."""
import re
import signal
import time
from line_rig import begin, expect_turns, logged, start_on_line
from rig import TWO_OPERATORS, Person, expect_last_events, expect_still, run_tests


def expect_refusal(person, reason):
    person.restart()  # This hears `confirmed`.
    said = person.hear(".*")[0]
    assert said == f"not restarted: {reason}", said


def test_while_running_without_a_role_and_while_restarting():
    run, ann = start_on_line(cast=TWO_OPERATORS + "person cy: safety\n",
                             commands="make-safe 9s: ./safe\nmake-ready 9s: sleep 2\n")
    bo = Person("bo")
    expect_refusal(bo, "the script isn't paused")
    ann.send("leave")
    run.reports("handover in stage a: operator from ann to bo")
    bo.send("leave")
    run.reports("the line is safe")
    expect_refusal(Person("cy"), "you have no role in stage a")
    ann.restart()
    expect_refusal(bo, "stage a is already restarting")
    expect_turns("script safe script")
    assert run.report().count("LAPSE") == run.report().count("restarted") == 1, run.report()


def test_a_role_that_needs_two_people():
    run, ann = begin(cast=TWO_OPERATORS.replace("stage a: operator", "stage a: operator operator"),
                     commands="make-safe 9s: ./safe\n")
    bo = Person("bo")
    ann.confirm()
    ann.confirm()
    assert ann.status() == "stage a is waiting"
    bo.confirm()
    expect_last_events(run, "stage a started: ann as operator, bo as operator")
    expect_turns("script")

    bo.send("LEAVE")
    run.reports("LAPSE in stage a")
    run.reports("the line is safe")
    expect_refusal(ann, "nobody is freshly confirmed as operator; try again once they are")
    bo.confirm()
    expect_still("notes")
    bo.restart()
    expect_turns("script safe script")
    assert "handover" not in run.report(), run.report()


def test_once_a_lapse_has_ended_the_script():
    run, ann = start_on_line(cast=TWO_OPERATORS.replace("stage a:", "stage a ends-on-lapse:"),
                             commands="make-safe 9s: sleep 2\n")
    bo = Person("bo")
    ann.send("leave")
    bo.hear("Z  LAPSE in stage a: nobody is attending as operator; the script is ended$")
    status = bo.hear(r"^prompt \S+ (.*)")[1]
    assert status == "(stage a has ended; the line is being made safe; you aren't confirmed)", status
    expect_refusal(bo, "the line is still being made safe")
    run.expect_exit(124)
    assert re.search(r"Coverage\n  a\n.*ann as operator.*\nHandovers\n  none", run.report())


def test_ctrl_z_before_anyone_has_confirmed_needs_none():
    run, ann = begin(commands="make-safe 9s: ./safe\n")
    run.process.send_signal(signal.SIGTSTP)
    time.sleep(0.3)
    ann.confirm()
    expect_turns("script")
    assert logged() == [] and "LAPSE" not in run.report(), run.report()


run_tests(globals())
