#!/usr/bin/env python3
"""The wrapper goes on while nobody takes its output, as after Ctrl-S or behind a pager."""
import os
import pty
import signal
import socket
import termios
from rig import (LONG, Listener, Person, Run, break_report, clog, expect_still, expect_working,
                 read, run_tests)


def start_then_block(console, block):
    """Returns once the wrapper has had a line to show that it couldn't."""
    run, ann, bo = Run(LONG, "work out", stderr=console), Person("ann"), Person("bo")
    bo.confirm()
    ann.confirm()
    expect_working("out")
    block(console)
    ann.send("leave")
    run.reports("ann left")
    return run, bo


def test_leaving_is_heard_while_the_terminal_is_stopped():
    screen, console = pty.openpty()
    _, bo = start_then_block(console, lambda _: termios.tcflow(console, termios.TCOOFF))
    bo.send("leave")
    bo.hear("LAPSE")
    expect_still("out")

    termios.tcflow(console, termios.TCOON)
    shown = Listener(screen)
    for line in ["ann left", "bo left", "LAPSE"]:
        shown.hear(line)


def test_a_signal_ends_the_run_while_nobody_reads_its_pipe():
    _unread, console = os.pipe()
    run, _ = start_then_block(console, clog)
    run.process.terminate()
    run.expect_exit(-signal.SIGTERM)
    expect_still("out")
    assert "stopped by signal 15" in run.report()


def test_a_run_whose_report_is_broken_ends_while_nobody_reads_its_pipe():
    _unread, console = os.pipe()
    run, bo = start_then_block(console, clog)
    bo.hear("ann left")
    break_report()
    bo.send("leave")
    run.expect_exit(125)


def test_a_console_that_is_a_file_gets_both_the_report_and_the_scripts_errors():
    run = Run(LONG, "echo 1st >&2; stage overspeed; echo 2nd >&2")
    Person("bo").confirm()
    run.expect_exit(0)
    shown = read("console")
    assert shown.index("1st\n") < shown.index("overspeed started") < shown.index("2nd\n"), shown
    assert shown.replace("1st\n", "").replace("2nd\n", "").strip() == run.report().strip()


def test_a_console_can_be_a_socket_as_under_systemd():
    journal, console = socket.socketpair()
    run = Run(LONG, "true", stderr=console)
    Person("bo").confirm()
    run.expect_exit(0)
    Listener(journal.fileno()).hear("^Handovers")


def test_the_scripts_own_errors_still_wait_for_a_slow_reader():
    _unread, console = os.pipe()
    run = Run(LONG, "work out", stderr=console)
    Person("bo").confirm()
    run.reports("started")
    assert os.get_blocking(console)


run_tests(globals())
