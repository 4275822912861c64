#!/usr/bin/env python3
"""A step that's quicker than a search of /proc is still paused before make-safe starts."""
import os
import signal
import subprocess
import time
from line_rig import begin
from rig import expect_working, read, run_tests, start_idlers, write


def write_step(name, then):
    write(name, f"#!/bin/sh\n[ -e stop ] && exit\necho >> {name}.out\n{then}\n", 0o755)


def expect_pauses(script, then="./hop &", beside=()):
    write_step("hop", then)
    start_idlers(300)
    run, ann = begin(script=f"{script}\nsleep 100", safe="wc -c < hop.out > seen",
                     commands="make-safe 3s: ./safe\n")
    try:
        ann.confirm()
        for _ in range(5):
            expect_working("hop.out")
            ann.send("leave")
            ann.hear("Z  the line is safe")
            time.sleep(0.2)
            assert os.path.getsize("hop.out") == int(read("seen")), "it worked on through the pause"
            expect_working(*beside)
            ann.restart()
        expect_working("hop.out")
        run.process.terminate()
        run.expect_exit(-signal.SIGTERM)
        assert os.path.getsize("hop.out") == int(read("seen")), "it worked on through the end"
    finally:
        write("stop", "")


def test_under_setsid():
    expect_pauses("setsid ./hop")


def test_under_timeout():
    expect_pauses("timeout 60 ./hop")


def test_one_that_has_a_new_session_each_time():
    expect_pauses("./hop", "setsid ./hop &")


def test_one_that_forks_twice():
    expect_pauses("setsid ./hop", "(./hop &) &")


def test_one_that_waits_for_the_next():
    expect_pauses("setsid sh -c 'until [ -e stop ]; do ./hop 200; done'",
                  "[ $1 = 0 ] || ./hop $(($1 - 1)); :")


def test_one_that_keeps_continuing_its_parent():
    expect_pauses("setsid ./hop",
                  "while kill -CONT $$; do :; done & while echo >> hop.out; do :; done")


def test_several_among_the_scripts_own_idle_processes():
    expect_pauses("for n in $(seq 100); do sleep 100 & done; setsid ./hop; setsid ./hop")


def test_someone_elses_is_left_alone_and_does_not_fail_the_pause():
    write_step("other", "./other &")
    subprocess.run(["./other"])
    expect_pauses("./hop", "sleep 0.01; ./hop &", beside=["other.out"])


run_tests(globals())
