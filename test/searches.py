#!/usr/bin/env python3
"""A command that looks for a process by its command line finds what it would by hand."""
import os
import subprocess
import uuid
from line_rig import logged, start_on_line
from rig import LONG_TIMES, Person, eventually, expect_still, read, run_tests, start, started, write


def made_up_name():
    return f"sim{uuid.uuid4().hex}"


def test_a_make_safe_that_finds_no_simulator_fails():
    run, ann = start_on_line(commands=f"make-safe 3s: pgrep -af {made_up_name()}\n")
    bo = Person("bo")
    ann.send("leave")
    for person in [ann, bo]:
        verdict = person.hear("Z  (.*the line (is|may not be) safe.*)")[1]
        assert verdict == "WARNING: the line may not be safe: exit code 1", verdict
    run.expect_exit(125)
    assert read("run/commands.log") == ""


def test_both_commands_find_the_simulator_alone():
    name = made_up_name()
    simulator = subprocess.Popen([name, "60"], executable="sleep")
    started.append(simulator)
    run, ann = start_on_line(
        commands=f"make-safe 3s: pgrep -af {name}\nmake-ready 3s: pkill -KILL -f {name}\n")
    ann.send("leave")
    run.reports("the line is safe")
    assert read("run/commands.log") == f"{simulator.pid} {name} 60\n"
    ann.restart()
    run.reports("the line is ready")
    assert simulator.wait() == -9


def test_a_make_ready_that_finds_no_simulator_fails():
    run, ann = start_on_line(
        safe="", commands=f"make-safe 3s: ./safe\nmake-ready 3s: pgrep -af {made_up_name()}\n")
    ann.send("leave")
    run.reports("the line is safe")
    ann.restart()
    run.reports("LAPSE in stage a: make-ready failed (exit code 1); the script is paused")
    expect_still("notes")


def test_no_word_of_the_users_is_in_a_command_line_but_the_run_line():
    folder, stage, person, role, program, argument = words = [made_up_name() for _ in range(6)]
    write("words", "\n".join(words + ["31415926"]))
    write(program, '#!/bin/sh\nexec pgrep -af "$(paste -sd "|" words)"\n', 0o755)
    write("plan", f"{LONG_TIMES}person {person}: {role}\nstage {stage}: {role}\n" + "".join(
        f"{job} 31415926ms: ./{program} {argument}\n" for job in ["make-safe", "make-ready"]))
    os.symlink(folder, "run")
    wrapper = start("run", "plan", folder, "sleep", "60", stderr=open("console", "w"))
    eventually("the run to begin", lambda: read("run/report.txt"))
    operator = Person(person)
    operator.confirm()
    operator.send("leave")
    operator.hear("Z  the line is safe")
    operator.restart()
    operator.hear("Z  the line is ready")
    assert logged() == [f"{wrapper.pid} {' '.join(wrapper.args)}"] * 2, logged()


def test_a_command_gets_all_its_words_and_no_variable_but_its_stage():
    words = [f"{n}\"\\é{'x' * 10_000}" for n in range(100)]
    run, ann = start_on_line(script="env > script.env; note script 100",
                             safe='env > safe.env; echo "$#"; printf "%s\\n" "$@"',
                             commands=f"make-safe 3s: ./safe {' '.join(words)}\n")
    ann.send("leave")
    run.reports("the line is safe")
    assert logged() == ["safe a", "100"] + words
    scripts, safes = (set(read(name).splitlines()) for name in ["script.env", "safe.env"])
    assert scripts ^ safes == {"ATTENDED_STAGE=a"}


run_tests(globals())
