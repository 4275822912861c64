#!/usr/bin/env python3
"""A code stays good for the plan's typing-time after its prompt has changed."""
import signal
import time
from rig import Person, Run, events, expect_still, expect_working, run_tests

PLAN = """
prompt-every 2s
typing-time 1s
fresh-for 3s
warn-after 4s
lapse-after 5s
person ann: operator
person bo: operator
stage a: operator
"""
REFUSED = "refused: that code is old, used or mistyped"


class TimedRun(Run):
    """Its times count from the first prompts."""

    def __init__(self, plan=PLAN):
        super().__init__(plan, "work out")
        self.ann = Person("ann")
        self.first_code = next_code(self.ann)
        self.began = time.monotonic()

    def wait_until(self, seconds):
        time.sleep(max(self.began + seconds - time.monotonic(), 0))

    def expect_time(self, seconds):
        now = time.monotonic() - self.began
        assert abs(now - seconds) < 0.5, f"it came at {now}, and not at {seconds}"

    def reply_at(self, seconds, person, line):
        self.wait_until(seconds)
        person.send(line)
        return person.hear("^(confirmed|refused).*")[0]


def next_code(person, status=""):
    return person.hear(rf"^prompt (\S+) .*{status}")[1]


def answer_the_first_prompt_late():
    run = TimedRun()
    second = next_code(run.ann)
    run.expect_time(2)
    assert run.reply_at(2.5, run.ann, run.first_code) == "confirmed"
    shown = run.ann.hear(r"^prompt (\S+) \(stage a is running;.* has ([\d.]+)s left")
    assert shown[1] == second and 2 <= float(shown[2]) <= 2.5, shown[0]
    return run, second


def test_a_late_answer_is_as_old_as_its_own_prompt():
    run, _ = answer_the_first_prompt_late()
    run.reports("warning: ann's confirmation runs out")
    run.expect_time(4)
    run.ann.hear("^prompt 3-")
    run.expect_time(4)
    run.reports("LAPSE")
    run.expect_time(5)


def test_the_newer_prompt_stays_open():
    run, second = answer_the_first_prompt_late()
    assert run.reply_at(3.5, run.ann, second) == "confirmed"
    assert next_code(run.ann).startswith("3-")
    run.expect_time(3.5)
    run.reports("LAPSE")
    run.expect_time(7)


def test_the_earlier_code_is_refused_once_the_typing_time_is_over():
    run = TimedRun()
    assert run.reply_at(3.5, run.ann, run.first_code) == REFUSED
    assert "started" not in run.report()
    assert run.reply_at(3.5, run.ann, next_code(run.ann)) == "confirmed"


def test_a_plan_without_it_gives_no_time():
    run = TimedRun(PLAN.replace("typing-time 1s", ""))
    assert run.reply_at(2.5, run.ann, run.first_code) == REFUSED


def test_the_earlier_code_has_to_be_right_and_come_from_its_own_person():
    run = TimedRun()
    code = run.first_code
    assert run.reply_at(2.2, Person("bo"), code) == REFUSED
    assert run.reply_at(2.4, run.ann, f"{code[:-1]}{9 - int(code[-1])}") == REFUSED
    assert "started" not in run.report()
    assert run.reply_at(2.6, run.ann, code) == "confirmed"
    assert events(run)[-1] == "stage a started: ann as operator"


def test_a_restart_can_use_the_earlier_code():
    run = TimedRun()
    assert run.reply_at(0, run.ann, run.first_code) == "confirmed"
    run.wait_until(1)
    run.ann.send("leave")
    code = next_code(run.ann, "PAUSED")
    expect_still("out")
    assert next_code(run.ann, "PAUSED") != code
    run.expect_time(3)
    assert run.reply_at(3.5, run.ann, f"restart {code}") == "confirmed"
    assert events(run)[-1] == "ann restarted stage a: ann as operator"
    expect_working("out")


def test_a_wrapper_that_was_stopped_does_not_revive_an_old_code():
    run = TimedRun()
    run.process.send_signal(signal.SIGSTOP)
    run.wait_until(3.5)
    run.process.send_signal(signal.SIGCONT)
    assert next_code(run.ann).startswith("2-")
    assert run.reply_at(3.5, run.ann, run.first_code) == REFUSED


run_tests(globals())
