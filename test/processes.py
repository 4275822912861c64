#!/usr/bin/env python3
"""Everything that the script starts is paused, resumed and ended with it."""
import os
import signal
import subprocess
import time
from rig import (LONG, PRELUDE, Person, Run, expect_still, expect_working, parent_of, read,
                 run_tests, start_working, started, write)

# Workers in the script's group, in a group of their own, and orphaned in a session of their own.
FAMILY = """
echo $$ > pid
timeout 100 ./worker grouped &
(setsid ./worker orphan &)
work plain
"""
WORKERS = ["plain", "grouped", "orphan"]


def start_family():
    write("worker", PRELUDE + 'work "$1"\n', 0o755)
    run, bo = Run(LONG, FAMILY), Person("bo")
    bo.confirm()
    expect_working(*WORKERS)
    return run, bo


def test_a_pause_reaches_processes_that_left_the_group():
    run, bo = start_family()
    bo.send("leave")
    run.reports("LAPSE")
    expect_still(*WORKERS)
    bo.restart()
    expect_working(*WORKERS)


def test_a_script_that_something_else_continues_is_stopped_again():
    run, bo = start_family()
    bo.send("leave")
    run.reports("LAPSE")
    os.killpg(int(read("pid")), signal.SIGCONT)
    time.sleep(1)
    expect_still(*WORKERS)


def test_a_shell_with_job_control_does_not_skip_a_paused_command():
    write("worker", PRELUDE + 'work "$1"\n', 0o755)
    script = "echo $$ > pid; exec bash -c 'set -m; ./worker out; echo > skipped'"
    run, bo = start_working(LONG, script)

    # The shell has to compete for one CPU, so it's slow to notice its own signal.
    rivals = [subprocess.Popen(["sh", "-c", "while :; do :; done"]) for _ in range(3)]
    started.extend(rivals)
    for pid in [int(read("pid"))] + [rival.pid for rival in rivals]:
        os.sched_setaffinity(pid, [min(os.sched_getaffinity(0))])

    for lapses in range(1, 31):
        expect_working("out")
        bo.send("leave")
        run.reports("LAPSE", lapses)
        bo.restart()
    expect_working("out")
    assert not os.path.exists("skipped")


def test_nothing_outlives_a_wrapper_that_is_asked_to_stop():
    run, _ = start_family()
    run.process.terminate()
    run.expect_exit(-signal.SIGTERM)
    expect_still(*WORKERS)
    assert "stopped by signal 15" in run.report() and "bo as operator (" in run.report()


def test_nothing_outlives_a_wrapper_that_is_killed():
    run, _ = start_family()
    run.process.kill()
    time.sleep(1)
    expect_still(*WORKERS)
    assert "stage warm-up started: bo as operator" in run.report()


def test_nothing_outlives_a_run_whose_keeper_is_killed():
    run, _ = start_family()
    os.kill(parent_of(int(read("pid"))), signal.SIGKILL)
    run.expect_exit(128 + signal.SIGKILL)
    expect_still(*WORKERS)
    assert "may still be running" not in run.report()


def test_a_child_that_the_wrapper_inherited_is_left_alone():
    def start_a_bystander():
        write("bystander", str(os.posix_spawnp("sleep", ["sleep", "60"], os.environ)))

    run = Run(LONG, "true", preexec_fn=start_a_bystander)
    Person("bo").confirm()
    run.expect_exit(0)
    bystander = int(read("bystander"))
    assert ") S " in read(f"/proc/{bystander}/stat")
    os.kill(bystander, signal.SIGKILL)


def test_a_script_that_is_killed_while_paused_ends_the_run():
    run, bo = start_family()
    bo.send("leave")
    run.reports("LAPSE")
    os.kill(int(read("pid")), signal.SIGKILL)
    run.expect_exit(128 + signal.SIGKILL)
    expect_still(*WORKERS)


run_tests(globals())
