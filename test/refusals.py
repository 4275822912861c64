#!/usr/bin/env python3
"""The system refuses to pause or to kill one of the script's processes."""
import ctypes
import errno
import os
import platform
import signal
import struct
import subprocess
from contextlib import contextmanager, suppress
from line_rig import (events, expect_last_events, expect_turns, logged, start_making_ready,
                      start_working)
from rig import LONG, PRELUDE, Person, Run, expect_still, expect_working, read, run_tests, write

PR_SET_NO_NEW_PRIVS, PR_SET_SECCOMP, SECCOMP_MODE_FILTER = 38, 22, 2
LOAD, JUMP_IF_EQUAL, RETURN = 0x20, 0x15, 0x06
CALL_NUMBER, SECOND_ARGUMENT = 0, 24
ALLOW, FAIL_WITH = 0x7FFF0000, 0x50000
PIDFD_SEND_SIGNAL = 424
KILL = {"x86_64": 62, "aarch64": 129}.get(platform.machine())

CANNOT_KILL = "WARNING: the line may not be safe: a process can't be killed"
WORKER = "echo $$ >> pids; while :; do echo script >> notes; sleep 0.02; done"


def refuse(call, what):
    """Has the kernel deny this process one way to send a signal, as for a child under sudo."""
    steps = [
        (LOAD, 0, 0, CALL_NUMBER),
        (JUMP_IF_EQUAL, 0, 3, call),
        (LOAD, 0, 0, SECOND_ARGUMENT),
        (JUMP_IF_EQUAL, 0, 1, what),
        (RETURN, 0, 0, FAIL_WITH | errno.EPERM),
        (RETURN, 0, 0, ALLOW),
    ]
    code = ctypes.create_string_buffer(b"".join(struct.pack("HBBI", *step) for step in steps))
    program = struct.pack("HP", len(steps), ctypes.addressof(code))
    prctl = ctypes.CDLL(None).prctl
    assert prctl(PR_SET_NO_NEW_PRIVS, 1, 0, 0, 0) == 0
    assert prctl(PR_SET_SECCOMP, SECCOMP_MODE_FILTER, program, 0, 0) == 0


def refuse_stops():
    refuse(PIDFD_SEND_SIGNAL, signal.SIGSTOP)


def refuse_kills():
    for call in [PIDFD_SEND_SIGNAL, KILL]:
        refuse(call, signal.SIGKILL)


def can_refuse_stops():
    try:
        os.close(os.pidfd_open(os.getpid()))
        return subprocess.run(["true"], preexec_fn=refuse_stops).returncode == 0
    except (OSError, subprocess.SubprocessError):
        return False


def test_a_script_that_cannot_be_paused_is_killed():
    write("worker", PRELUDE + 'work "$1"\n', 0o755)
    run, bo = Run(LONG, "setsid ./worker out & wait", preexec_fn=refuse_stops), Person("bo")
    bo.confirm()
    expect_working("out")
    bo.send("leave")
    run.expect_exit(125)
    expect_still("out")
    assert "run ended: an error: can't signal the script's process" in run.report()
    assert "bo left" in run.report() and "LAPSE in stage warm-up" in run.report(), run.report()


def test_the_report_says_if_a_process_could_not_be_killed():
    write("worker", PRELUDE + 'echo $$ > pid; work "$1"\n', 0o755)
    run, bo = Run(LONG, "setsid ./worker out & wait", preexec_fn=refuse_kills), Person("bo")
    bo.confirm()
    expect_working("out")
    try:
        run.process.terminate()
        run.expect_exit(-signal.SIGTERM)
        expect_working("out")
        bo.hear("WARNING: some of the script's processes may still be running")
        assert "may still be running" in run.report()
    finally:
        os.kill(int(read("pid")), signal.SIGKILL)


def test_the_line_is_made_safe_once_a_script_that_cannot_be_paused_is_dead():
    run, ann = start_working(preexec_fn=refuse_stops, safe="cp notes before; sleep 0.5")
    ann.send("leave")
    run.expect_exit(125)
    assert "the line is safe" in run.report() and read("notes") == read("before")


@contextmanager
def lingering():
    """Gives a shell line whose process only the end of this block can kill."""
    try:
        yield "setsid -w sh -c 'echo $$ >> pids; exec sleep 100'"
    finally:
        for pid in read("pids").split():
            with suppress(ProcessLookupError):  # A stopped script is hung up on when the run ends.
                os.kill(int(pid), signal.SIGKILL)


def test_a_paused_script_that_cannot_be_killed_stays_paused():
    with lingering():
        run, ann = start_working(script=WORKER, preexec_fn=refuse_kills)
        ann.send("leave")
        run.reports("the line is safe")
        run.process.terminate()
        run.expect_exit(-signal.SIGTERM)
        expect_turns("script safe")


def survivors_of(owner):
    return f"WARNING: some of {owner}'s processes may still be running"


def expect_make_safe_beside_the_script(safe, *warnings):
    with lingering() as linger:
        run, _ = start_working(script=f"echo script >> notes; {linger}", safe=safe,
                               preexec_fn=refuse_kills)
        run.process.terminate()
        run.expect_exit(125)
        assert logged() == ["safe a"]
        expect_last_events(run, survivors_of("the script"), "the line is being made safe", *warnings,
                           "run ended: stopped by signal 15")


def test_make_safe_runs_beside_a_script_that_cannot_be_killed():
    expect_make_safe_beside_the_script("exit 0", CANNOT_KILL)


def test_a_make_safe_that_fails_beside_it_gives_its_own_reason():
    expect_make_safe_beside_the_script("exit 3", "WARNING: the line may not be safe: exit code 3")


def test_make_safe_runs_beside_a_make_ready_that_cannot_be_killed():
    with lingering() as linger:
        run, ann = start_making_ready(script=WORKER, ready=f"echo ready >> notes; {linger}",
                                      preexec_fn=refuse_kills)
        ann.send("leave")
        run.expect_exit(125)
        assert logged() == ["safe a", "ready a", "safe a"]
        assert survivors_of("make-ready") in events(run) and CANNOT_KILL in events(run)
        expect_last_events(run, "run ended: make-safe failed")
        expect_turns("script safe ready safe")


def test_a_make_safe_that_leaves_something_running_has_not_succeeded():
    with lingering() as linger:
        run, _ = start_working(script="echo script >> notes; exit 7", safe=f"{linger} &",
                               preexec_fn=refuse_kills)
        run.expect_exit(125)
        assert "the line may not be safe: timed out" in run.report()


if KILL and can_refuse_stops():
    run_tests(globals())
else:
    write(os.environ["SKIP_FILE"], "this needs x86-64 or ARM64, pidfds and seccomp filters")
