#!/usr/bin/env python3
"""A step that's quicker than a search of /proc is still paused before make-safe starts."""
import os
import signal
import time
from line_rig import begin
from rig import expect_working, read, run_tests, start_idlers, write


def write_step(name, then):
    write(name, f"#!/bin/sh\n[ -e stop ] && exit\necho >> {name}.out\n{then}\n", 0o755)


def expect_pauses(script, then="./hop &", pauses=5):
    write_step("hop", then)
    start_idlers(300)
    run, ann = begin(script=f"{script}\nsleep 100", safe="wc -c < hop.out > seen",
                     commands="make-safe 3s: ./safe\n")
    try:
        ann.confirm()
        for _ in range(pauses):
            expect_working("hop.out")
            ann.send("leave")
            ann.hear("Z  the line is safe")
            time.sleep(0.2)
            assert os.path.getsize("hop.out") == int(read("seen")), "it worked on through the pause"
            ann.restart()
        expect_working("hop.out")
        run.process.terminate()
        run.expect_exit(-signal.SIGTERM)
        assert os.path.getsize("hop.out") == int(read("seen")), "it worked on through the end"
    finally:
        write("stop", "")


def test_under_setsid():
    expect_pauses("setsid ./hop")


def test_under_timeout():
    expect_pauses("timeout 60 ./hop")


run_tests(globals())
