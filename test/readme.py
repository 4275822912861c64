#!/usr/bin/env python3
"""README.md prints the example's plan, and ann's terminal goes as it shows."""
import os
import re
from subprocess import DEVNULL, PIPE
from rig import Listener, Person, eventually, read, run_tests, start

TOP = os.path.dirname(os.path.dirname(os.path.abspath(__file__)))
PLAN, COMMANDS, TERMINAL, *_ = read(f"{TOP}/README.md").split("```\n")[1::2]


def without_numbers(line):
    return re.sub(r"[\d.]+", "0", line.replace("1m0s", "60s"))


def test_the_plan():
    assert PLAN == read(f"{TOP}/example/line.plan")


def test_a_lapse_and_a_restart():
    os.symlink(f"{TOP}/example", "example")
    start(*COMMANDS.split("tmp/main")[1].split(), stdout=DEVNULL, stderr=open("console", "w"))
    eventually("the run to begin", lambda: read("run/report.txt"))
    Person("ann").code()  # The wrapper's opening lines are out before she attends.
    ann = start("attend", "run", "ann", stdin=PIPE, stdout=PIPE, bufsize=0)
    screen, code = Listener(ann.stdout.fileno()), None
    for line in TERMINAL.splitlines():
        if line.startswith("> "):
            ann.stdin.write(re.sub(r"\d+-\d+", code, line[2:]).encode() + b"\n")
            continue
        shown = screen.hear(".*")[0]
        assert without_numbers(shown) == without_numbers(line), shown
        if shown.startswith("prompt"):
            code = shown.split()[1]


run_tests(globals())
