"""Has the kernel refuse the wrapper's signals. The tests import it."""
import ctypes
import errno
import os
import platform
import signal
import struct
import subprocess
from contextlib import contextmanager
from rig import eventually, read, run_tests, write

PR_SET_NO_NEW_PRIVS, PR_SET_SECCOMP, SECCOMP_MODE_FILTER = 38, 22, 2
LOAD, JUMP_IF_EQUAL, RETURN = 0x20, 0x15, 0x06
CALL_NUMBER, SECOND_ARGUMENT = 0, 24
ALLOW, FAIL_WITH = 0x7FFF0000, 0x50000
PIDFD_SEND_SIGNAL = 424
KILL = {"x86_64": 62, "aarch64": 129}.get(platform.machine())

CANNOT_KILL = "WARNING: the line may not be safe: a process can't be killed"
LINGER = "setsid -w sh -c 'echo $$ >> pids; exec sleep 100'"


def refuse(call, what):
    """Has the kernel deny this process one way to send a signal, as for a child under sudo."""
    steps = [
        (LOAD, 0, 0, CALL_NUMBER),
        (JUMP_IF_EQUAL, 0, 3, call),
        (LOAD, 0, 0, SECOND_ARGUMENT),
        (JUMP_IF_EQUAL, 0, 1, what),
        (RETURN, 0, 0, FAIL_WITH | errno.EPERM),
        (RETURN, 0, 0, ALLOW),
    ]
    code = ctypes.create_string_buffer(b"".join(struct.pack("HBBI", *step) for step in steps))
    program = struct.pack("HP", len(steps), ctypes.addressof(code))
    prctl = ctypes.CDLL(None).prctl
    assert prctl(PR_SET_NO_NEW_PRIVS, 1, 0, 0, 0) == 0
    assert prctl(PR_SET_SECCOMP, SECCOMP_MODE_FILTER, program, 0, 0) == 0


def refuse_stops():
    refuse(PIDFD_SEND_SIGNAL, signal.SIGSTOP)


def refuse_kills():
    for call in [PIDFD_SEND_SIGNAL, KILL]:
        refuse(call, signal.SIGKILL)


def refuse_both():
    refuse_kills()
    for call in [PIDFD_SEND_SIGNAL, KILL]:
        refuse(call, signal.SIGSTOP)


def can_refuse_stops():
    try:
        os.close(os.pidfd_open(os.getpid()))
        return subprocess.run(["true"], preexec_fn=refuse_stops).returncode == 0
    except (OSError, subprocess.SubprocessError):
        return False


@contextmanager
def lingering():
    """Gives a shell line whose process only the end of this block can kill."""
    try:
        yield LINGER
    finally:
        for pid in read("pids").split():
            os.killpg(int(pid), signal.SIGKILL)


def expect_lingerers(count):
    """One that was stopped before it had noted its pid would never be cleaned up."""
    eventually("them to linger", lambda: len(read("pids").split()) == count)


def survivors_of(owner):
    return f"WARNING: some of {owner}'s processes may still be running"


def run_tests_if_possible(names):
    if KILL and can_refuse_stops():
        run_tests(names)
    else:
        write(os.environ["SKIP_FILE"], "this needs x86-64 or ARM64, pidfds and seccomp filters")
