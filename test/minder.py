#!/usr/bin/env python3
"""The process that runs make-safe or make-ready: its verdicts, and its log."""
import fcntl
import json
import os
import resource
import subprocess
from rig import PATIENCE, PROGRAM, read, run_tests, write

LOG = "commands.log"


def verdict(program, *arguments, seconds=PATIENCE, **options):
    order = {"program": program, "arguments": arguments, "micros": int(seconds * 1e6),
             "stage": "-a"}
    return json.loads(subprocess.check_output(
        [PROGRAM, "minder"], input=json.dumps(order).encode(), timeout=PATIENCE,
        env={**os.environ, "ATTENDED_FOLDER": "."}, **options))


def test_only_exiting_with_0_in_time_is_success():
    write("text", "exit 0\n", 0o755)
    assert verdict("true") == "succeeded"
    assert verdict("sh", "-c", "exit 3") == {"failed": {"exited": 3}}
    assert verdict("sh", "-c", "kill -9 0") == {"failed": {"killed": 9}}
    assert verdict("./missing") == verdict("./text") == {"failed": "cannot_run"}
    for hang in ["exec sleep 60 >&- 2>&-", "kill -STOP $$", "while :; do echo; done"]:
        assert verdict("sh", "-c", hang, seconds=0.2) == {"failed": "timed_out"}


def test_a_command_gets_its_stage_and_no_input_and_is_added_to_the_log():
    write(LOG, "earlier\n")
    verdict("sh", "-c", 'readlink /proc/$$/fd/0; pwd -P; echo "$ATTENDED_STAGE" "$@" >&2',
            "sh", "--help", "--", "$x")
    assert read(LOG) == f"earlier\n/dev/null\n{os.getcwd()}\n-a --help -- $x\n"


def expect_a_long_print_to_succeed(**options):
    assert verdict("seq", "500000", **options) == "succeeded"


def test_a_log_that_is_locked_still_gets_everything():
    with open(LOG, "w") as log:
        fcntl.flock(log, fcntl.LOCK_EX)
        expect_a_long_print_to_succeed()
    assert read(LOG).split() == [str(number + 1) for number in range(500000)]


def test_a_log_that_cannot_be_written_holds_nothing_up():
    for spoil, mend in [(os.mkdir, os.rmdir), (os.mkfifo, os.remove),
                        (lambda path: os.symlink("/dev/full", path), os.remove)]:
        spoil(LOG)
        expect_a_long_print_to_succeed()
        mend(LOG)


def test_a_log_that_fills_up_holds_nothing_up():
    expect_a_long_print_to_succeed(
        preexec_fn=lambda: resource.setrlimit(resource.RLIMIT_FSIZE, (1000, 1000)))


run_tests(globals())
