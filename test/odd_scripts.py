#!/usr/bin/env python3
"""Scripts that can't be run, kill themselves, or do odd things with their descriptors."""
from line_rig import begin, expect_turns, logged, start_on_line, turns
from rig import TWO_OPERATORS, expect_last_events, expect_still, read, run_tests, write

MAKE_SAFE = "make-safe 9s: ./safe\n"
CLOSE_BOTH = "exec 3>&- 4<&-"


def test_one_with_no_first_line_to_say_what_runs_it():
    run, ann = begin(commands=MAKE_SAFE)
    write("script", "echo script >> notes\n", 0o755)
    ann.confirm()
    run.expect_exit(127)
    expect_last_events(
        run, "run ended: the script can't be run: it isn't a program, and has no #! line")
    assert turns() == logged() == []


def test_one_that_kills_itself():
    run, ann = begin(script="kill -TERM $$", commands=MAKE_SAFE)
    ann.confirm()
    run.expect_exit(143)
    expect_last_events(run, "run ended: the script was killed by signal 15")
    assert logged() == ["safe a"]


def ask_with(request):
    run, ann = begin(script=f"{request} >&3; head -n 1 <&4 > reply", commands=MAKE_SAFE,
                     cast=TWO_OPERATORS.replace(" ends-on-lapse", ""))
    ann.confirm()
    return run


def test_a_request_with_spaces_and_a_carriage_return():
    ask_with(r"printf '  b \r\n'").expect_exit(0)
    assert read("reply") == "granted b\n"


def test_a_request_with_a_very_long_name():
    run = ask_with("echo " + "b" * 70_000)
    run.expect_exit(125)
    expect_last_events(
        run, "run ended: the script asked for a stage that isn't in the plan: (a very long name)")
    assert read("reply") == "" and logged() == ["safe a"]


def test_one_that_closes_its_descriptors_and_works_on():
    run, ann = start_on_line(script=f"{CLOSE_BOTH}; note script 100", commands=MAKE_SAFE)
    ann.send("leave")
    run.reports("the line is safe")
    expect_still("notes")
    ann.restart()
    expect_turns("script safe script")


def test_one_that_closes_its_descriptors_and_exits():
    run, _ = start_on_line(script=f"{CLOSE_BOTH}; note script 0.3", commands=MAKE_SAFE)
    run.expect_exit(0)
    assert logged() == []


run_tests(globals())
