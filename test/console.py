#!/usr/bin/env python3
"""The attend command."""
import signal
from subprocess import PIPE
from rig import LONG, PATIENCE, Listener, Run, run_tests, start


def attend_as_bo():
    console = start("attend", "run", "bo", stdin=PIPE, stdout=PIPE, bufsize=0)
    screen = Listener(console.stdout.fileno())
    console.stdin.write(screen.hear(r"^prompt (\S+)")[1].encode() + b"\n")
    screen.hear("stage warm-up started: bo as operator")
    return console, screen


def test_closing_the_input_is_leaving_even_halfway_through_a_line():
    run = Run(LONG, "work out")
    console, _ = attend_as_bo()
    console.stdin.write(b"12-")
    console.stdin.close()
    assert console.wait(PATIENCE) == 0
    run.reports("bo left")
    run.reports("LAPSE")


def test_closing_the_terminal_is_leaving():
    run = Run(LONG, "work out")
    console, _ = attend_as_bo()
    console.terminate()
    assert console.wait(PATIENCE) == -signal.SIGTERM
    run.reports("bo left")


def test_a_console_ends_with_the_run_and_says_when_there_is_none():
    run = Run(LONG, "true")
    console, screen = attend_as_bo()
    screen.hear("run ended: the script exited with code 0")
    assert console.wait(PATIENCE) == 0
    run.expect_exit(0)

    for name, complaint in [("bo", b"no run is reading"), ("zed", b"no such file")]:
        late = start("attend", "run", name, stderr=PIPE)
        assert complaint in late.stderr.read() and late.wait() == 2


run_tests(globals())
