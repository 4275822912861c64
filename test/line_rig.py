"""A plan with make-safe and make-ready. They and the script all note their work in one file."""
import itertools
from rig import LONG_TIMES, TWO_OPERATORS, Person, Run, eventually, read, write

COMMANDS = "make-safe 3s: ./safe\nmake-ready 5s: ./ready\n"

# `note NAME SECONDS` works for that long.
NOTE = """#!/bin/sh
note() { timeout "$2" sh -c 'while :; do echo $0 >> notes; sleep 0.02; done' "$1" || true; }
"""


def begin(script="note script 100", safe="note safe 1", ready="note ready 1", times=LONG_TIMES,
          cast=TWO_OPERATORS, commands=COMMANDS, **options):
    for name, body in [("safe", safe), ("ready", ready)]:
        write(name, f'{NOTE}echo "{name} $ATTENDED_STAGE"\n{body}\n', 0o755)
    return Run(times + cast + commands, NOTE + script, **options), Person("ann")


def start_on_line(**options):
    run, ann = begin(**options)
    ann.confirm()
    eventually("the script", turns)
    return run, ann


def start_making_ready(**options):
    run, ann = start_on_line(**options)
    ann.send("leave")
    run.reports("the line is safe")
    ann.confirm()  # This brings a new prompt, so the restart is as fresh as can be.
    ann.restart()
    expect_turns("script safe ready")
    return run, ann


def turns():
    """Who has worked, in order. Two that overlap take many turns."""
    return [name for name, _ in itertools.groupby(read("notes").split())]


def expect_turns(names, **options):
    eventually(names, lambda: len(turns()) >= len(names.split()), **options)
    assert turns() == names.split(), turns()


def logged():
    return read("run/commands.log").splitlines()
