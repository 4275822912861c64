#!/usr/bin/env python3
"""The crew is told when the system stops the script for using the terminal."""
import fcntl
import os
import pty
import signal
import termios
import time
from rig import SOLO, STOPPED, Listener, Person, Run, run_tests


def start_on_a_terminal(script):
    screen, console = pty.openpty()
    run = Run(SOLO, script, stdin=console, stdout=console, stderr=console, start_new_session=True,
              preexec_fn=lambda: fcntl.ioctl(0, termios.TIOCSCTTY, 0))
    ann = Person("ann")
    ann.confirm()
    return run, ann, Listener(screen)


def test_a_read_draws_one_warning_everywhere():
    run, ann, screen = start_on_a_terminal("read x < /dev/tty")
    run.reports(STOPPED, within=3)
    ann.hear(STOPPED)
    screen.hear(STOPPED)
    time.sleep(5)
    assert ann.status() == "stage a is running, but part of the script is stopped"
    os.write(screen.descriptor, b"\x03")
    run.expect_exit(-signal.SIGINT)
    assert run.report().count(STOPPED) == 1 and "LAPSE" not in run.report(), run.report()


def test_a_read_that_does_not_stop_the_scripts_own_shell():
    run, _, _ = start_on_a_terminal("timeout 20 sh -c 'read x < /dev/tty'; echo done")
    run.reports(STOPPED, within=3)
    assert run.report().count(STOPPED) == 1


def test_a_change_to_the_terminals_modes():
    run, _, _ = start_on_a_terminal("stty -echo <&1")
    run.reports(STOPPED, within=3)


def test_the_warning_comes_again_after_a_restart():
    run, ann, _ = start_on_a_terminal("read x < /dev/tty")
    run.reports(STOPPED, within=3)
    ann.send("leave")
    run.reports("LAPSE")
    assert ann.status() == "stage a is PAUSED until someone sends: restart CODE"
    ann.restart()
    run.reports(STOPPED, times=2, within=3)


def test_a_write_draws_no_warning():
    run, _, screen = start_on_a_terminal("echo hi > /dev/tty; sleep 4")
    screen.hear("^hi")
    run.expect_exit(0)
    assert STOPPED not in run.report()


run_tests(globals())
