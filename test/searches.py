#!/usr/bin/env python3
"""A command that looks for a process by its command line finds what it would by hand."""
import subprocess
import uuid
from line_rig import start_working
from rig import Person, expect_still, read, run_tests, started


def made_up_name():
    return f"sim{uuid.uuid4().hex}"


def test_a_make_safe_that_finds_no_simulator_fails():
    run, ann = start_working(commands=f"make-safe 3s: pgrep -af {made_up_name()}\n")
    bo = Person("bo")
    ann.send("leave")
    for person in [ann, bo]:
        verdict = person.hear("Z  (.*the line (is|may not be) safe.*)")[1]
        assert verdict == "WARNING: the line may not be safe: exit code 1", verdict
    run.expect_exit(125)
    assert read("run/commands.log") == ""


def test_both_commands_find_the_simulator_alone():
    name = made_up_name()
    simulator = subprocess.Popen([name, "60"], executable="sleep")
    started.append(simulator)
    run, ann = start_working(
        commands=f"make-safe 3s: pgrep -af {name}\nmake-ready 3s: pkill -KILL -f {name}\n")
    ann.send("leave")
    run.reports("the line is safe")
    assert read("run/commands.log") == f"{simulator.pid} {name} 60\n"
    ann.restart()
    run.reports("the line is ready")
    assert simulator.wait() == -9


def test_a_make_ready_that_finds_no_simulator_fails():
    run, ann = start_working(
        safe="", commands=f"make-safe 3s: ./safe\nmake-ready 3s: pgrep -af {made_up_name()}\n")
    ann.send("leave")
    run.reports("the line is safe")
    ann.restart()
    run.reports("LAPSE in stage a: make-ready failed (exit code 1); the script is paused")
    expect_still("notes")


run_tests(globals())
