#!/usr/bin/env python3
"""Stages, lapses, restarts and handovers, from end to end."""
import os
import re
import time
from rig import (LONG, SHORT, TWO_ROLES, Person, Run, eventually, expect_still, expect_working,
                 read, run_tests)


def test_each_stage_waits_for_its_people():
    run = Run(LONG, 'echo "$1" > began; stage warm-up; stage spin; echo > spun; exit 7', "--fast")
    ann, bo = Person("ann"), Person("bo")
    time.sleep(0.3)
    assert not os.path.exists("began")

    ann.confirm()
    run.reports("stage spin is waiting")
    ann.confirm()  # She may fill either role, but not both.
    time.sleep(0.3)
    assert read("began") == "--fast\n" and not os.path.exists("spun")

    bo.confirm()
    run.expect_exit(7)
    summary = re.sub(r"\S+Z( to)? +| \(.*\)", "", run.report().split("\n\n")[1])
    assert summary.splitlines() == [
        "Coverage",
        "  warm-up",
        "    ann as operator",
        "  spin",
        "    bo as operator",
        "    ann as safety",
        "Handovers",
        "  handover in stage spin: operator from ann to bo",
    ], summary


def test_old_answers_do_not_prevent_a_lapse_and_only_a_restart_ends_it():
    run = Run(SHORT, "work out")
    bo = Person("bo")
    used = bo.confirm()
    expect_working("out")
    bo.hear("warning: bo's confirmation runs out")
    bo.send(used)
    bo.hear("^refused: that code is old")
    run.reports("LAPSE in stage warm-up: nobody is attending as operator; the script is paused")
    expect_still("out")

    bo.send(f"restart {used}")
    bo.confirm()
    expect_still("out")
    bo.restart()
    expect_working("out")


def test_a_warning_comes_with_the_open_prompt():
    Run("prompt-every 6s\nfresh-for 6s\nwarn-after 6s\nlapse-after 1m\n" + TWO_ROLES, "work out")
    bo = Person("bo")
    time.sleep(3)  # So the warning comes halfway through the next prompt's time.
    bo.confirm()
    code = bo.hear(r"^prompt (\S+)")[1]
    bo.hear("warning: bo's confirmation runs out")
    assert bo.hear(r"^prompt (\S+)")[1] == code


def test_each_request_is_granted_once_and_only_when_its_stage_starts():
    run = Run(LONG, "cat <&4 > replies & echo warm-up >&3; echo spin >&3; work out")
    Person("bo").confirm()
    run.reports("stage spin is waiting")
    time.sleep(0.3)
    assert read("replies") == "granted warm-up\n"
    Person("ann").confirm()
    eventually("the grant", lambda: "spin" in read("replies"))
    time.sleep(0.3)
    assert read("replies") == "granted warm-up\ngranted spin\n"


def test_a_handover_keeps_the_script_running():
    run = Run(LONG, "work out")
    ann, bo = Person("ann"), Person("bo")
    bo.confirm()
    ann.confirm()
    bo.send("leave")
    ann.hear("handover in stage warm-up: operator from bo to ann")
    expect_working("out")
    assert "LAPSE" not in run.report()


def test_a_lapse_can_end_the_script():
    run = Run(LONG, "trap 'echo > cleaned' TERM; stage overspeed; work out")
    bo = Person("bo")
    bo.confirm()
    expect_working("out")
    bo.send("leave")
    run.expect_exit(124)
    expect_still("out")
    assert "the script was ended by a lapse" in run.report() and not os.path.exists("cleaned")


def test_a_stage_that_is_not_in_the_plan_ends_the_run():
    run = Run(LONG, "echo spinn >&3; read -r reply <&4; echo > spun")
    Person("bo").confirm()
    run.expect_exit(125)
    assert "isn't in the plan: spinn" in run.report() and not os.path.exists("spun")


run_tests(globals())
