#!/usr/bin/env python3
"""Everyone hears what became of the line, whether or not the report takes it."""
import contextlib
import os
import re
import resource
import shutil
import subprocess
from line_rig import start_on_line
from rig import Person, break_report, run_side_by_side, slow_report

LAPSE = "LAPSE in stage a: nobody is attending as operator; the script is paused"
BEGUN = "the line is being made safe"
VERDICTS = {0: "the line is safe", 3: "WARNING: the line may not be safe: exit code 3"}


def full(run, room=0):
    size = os.path.getsize("run/report.txt") + room
    resource.prlimit(run.process.pid, resource.RLIMIT_FSIZE, (size, size))
    return contextlib.nullcontext()


def full_partway(run):
    return full(run, room=200)


def a_folder(_run):
    break_report()
    return contextlib.nullcontext()


def a_pipe(_run):
    break_report(os.mkfifo)
    return contextlib.nullcontext()


def without_its_folder(_run):
    shutil.rmtree("run")
    return contextlib.nullcontext()


def locked(_run):
    return slow_report()


def leave(_run, ann):
    ann.send("leave")
    return ["ann left", LAPSE]


def terminate(run, _ann):
    run.process.terminate()
    return []


def case(trouble, halt, code):
    def test():
        run, ann = start_on_line(safe=f"exit {code}", stderr=subprocess.DEVNULL)
        crew = [ann, Person("bo")]
        for person in crew:
            person.code()  # This reads all that came before.
        with trouble(run):
            wanted = halt(run, ann) + [BEGUN, VERDICTS[code], "run ended"]
            run.expect_exit(125)
        for person in crew:
            heard = re.findall(r"^\S+Z  (run ended|.*)", person.hear_the_rest(), re.MULTILINE)
            assert heard == wanted, heard

    return {f"test_{trouble.__name__}_{halt.__name__}_{code}": test}


TROUBLES = [full, full_partway, a_folder, a_pipe, without_its_folder, locked]
run_side_by_side([case(trouble, halt, code)
                  for trouble in TROUBLES for halt in [leave, terminate] for code in VERDICTS])
