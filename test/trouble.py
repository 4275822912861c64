#!/usr/bin/env python3
"""Floods, crowds, and folders and scripts that aren't as they should be."""
import os
import subprocess
import time
from concurrent.futures import ThreadPoolExecutor
from rig import (LONG, SHORT, Person, Run, break_report, eventually, expect_still, expect_working,
                 read, run_tests, slow_report, start, start_working, started, write)


def expect_refusal(code, complaint, script="true"):
    write("plan", LONG)
    process = start("run", "plan", "run", script, stderr=subprocess.PIPE, text=True)
    said = process.stderr.read()
    assert complaint in said and process.wait() == code, said


def test_floods_neither_extend_attendance_nor_delay_a_lapse():
    run, bo = Run(SHORT, "work out"), Person("bo")
    used = bo.confirm()
    confirmed = time.monotonic()
    started.append(subprocess.Popen(["yes", used], stdout=bo.answers))
    started.append(subprocess.Popen(["cat", "/dev/zero"], stdout=Person("ann").answers))
    expect_working("out")
    time.sleep(max(confirmed + 5 - time.monotonic(), 0))
    expect_still("out")
    run.reports("LAPSE in stage warm-up: nobody is attending")
    assert len(run.report()) < 1000


def test_someone_whose_prompts_overflowed_can_still_confirm():
    run, bo = Run(LONG, "work out"), Person("bo")
    bo.send("\n" * 5000 + "restart")
    bo.hear("^refused: send CODE")
    bo.confirm()
    expect_working("out")


def test_a_crowd_answers_at_once():
    count = 100
    plan = LONG + "".join(f"person p{n}: r{n} r{n + 1}\n" for n in range(count))
    plan = plan.replace("warm-up: operator", "warm-up: " + " ".join(f"r{n}" for n in range(count)))
    run = Run(plan, "true")
    crowd = [Person(f"p{n}") for n in range(count)]
    with ThreadPoolExecutor(count) as pool:
        list(pool.map(Person.confirm, crowd))
    run.expect_exit(0)
    assert all(f"  p{n} as r{n} (" in run.report() for n in range(count))


def test_a_script_can_enter_stages_again_and_again():
    run = Run(LONG, "for n in $(seq 100); do stage spin; stage warm-up; done")
    Person("ann").confirm()
    Person("bo").confirm()
    run.expect_exit(0)
    assert run.report().count("stage spin started") == 100


def test_a_folder_serves_one_run_at_a_time_and_keeps_its_reports():
    first = Run(LONG, "true")
    expect_refusal(125, "another run is using run")
    os.chmod("run/bo.answers", 0o620)
    used = Person("bo").confirm()
    first.expect_exit(0)

    second, bo = Run(LONG, "true"), Person("bo")
    bo.send(used)
    bo.hear("^refused: that code is old")
    bo.confirm()
    second.expect_exit(0)
    assert read("run/report.txt").count("Coverage") == 2
    assert os.stat("run/bo.answers").st_mode & 0o777 == 0o620


def test_new_pipes_are_private_whatever_the_umask():
    Run(LONG, "true", umask=0)
    for pipe in ["run/bo.prompts", "run/bo.answers"]:
        assert os.stat(pipe).st_mode & 0o777 == 0o600


def test_two_people_cannot_share_a_pipe():
    os.mkdir("run")
    os.mkfifo("run/ann.answers")
    for make in [os.symlink, os.link, lambda _, path: write(path, "")]:
        make(os.path.abspath("run/ann.answers"), "run/bo.answers")
        expect_refusal(125, "has to be a named pipe with no other name")
        os.remove("run/bo.answers")


def test_a_missing_script_is_reported_before_anyone_is_asked():
    expect_refusal(127, "the script can't be run", "./missing")


def test_the_script_does_not_run_on_without_a_report():
    run, bo = Run(LONG, "work out"), Person("bo")
    bo.confirm()
    Person("ann").confirm()
    expect_working("out")
    break_report()
    bo.send("leave")
    run.expect_exit(125)
    expect_still("out")
    assert "report.txt" in read("console")


def test_what_the_report_could_not_take_is_shown_on_the_console():
    run, bo = Run(LONG, "work out"), Person("bo")
    bo.confirm()
    break_report()
    bo.send("leave")
    run.expect_exit(125)
    assert "LAPSE" in read("console") and "bo as operator (" in read("console")


def test_a_write_that_fails_once_loses_no_events():
    run, bo = start_working(LONG, "echo $$ > pid; work out")
    with slow_report():
        bo.send("leave")
        eventually("the wrapper to give up", lambda: not os.path.exists(f"/proc/{int(read('pid'))}"))
    run.expect_exit(125)
    assert run.report().count("bo left") == run.report().count("LAPSE") == 1, run.report()


run_tests(globals())
