"""Runs the built program on real pipes and processes, and plays the people. The tests import it."""
import contextlib
import fcntl
import os
import re
import select
import subprocess
import sys
import tempfile
import time
from datetime import datetime

PROGRAM = os.environ["PROGRAM"]
PATIENCE = 30  # Seconds to wait for something that should take a moment.

# A plan is one of these sets of times, and one of the casts below.
LONG_TIMES = "prompt-every 1m\nfresh-for 2m\nwarn-after 4m\nlapse-after 5m\n"
SHORT_TIMES = "prompt-every 2s\nfresh-for 3s\nwarn-after 3s\nlapse-after 4s\n"
BRIEF_TIMES = "prompt-every 1s\nfresh-for 1s\nwarn-after 1500ms\nlapse-after 2s\n"
# Confirmations soon stop being fresh, but go on counting.
SOON_STALE = "prompt-every 2s\nfresh-for 2s\nwarn-after 4m\nlapse-after 5m\n"

ONE_OPERATOR = "person ann: operator\nstage a: operator\n"
TWO_OPERATORS = """
person ann: operator
person bo: operator
stage a: operator
stage b ends-on-lapse: operator
"""
TWO_ROLES = """
person ann: operator safety
person bo: operator
stage warm-up: operator
stage spin: operator safety
stage overspeed ends-on-lapse: operator
"""

LONG = LONG_TIMES + TWO_ROLES
SHORT = SHORT_TIMES + TWO_ROLES
SOLO = LONG_TIMES + ONE_OPERATOR

STOPPED = "warning: part of the script is stopped; it may have tried to use the terminal"

# What every test's script can use. `work FILE` keeps adding to a file, to show that it's running.
PRELUDE = """#!/bin/sh
stage() { echo "$1" >&3; read -r reply <&4; [ "$reply" = "granted $1" ] || exit 99; }
work() { while :; do echo >> "$1"; sleep 0.02; done; }
"""

started = []


def start(*arguments, **options):
    process = subprocess.Popen([PROGRAM, *arguments], **options)
    started.append(process)
    return process


def start_idlers(count):
    """Other people's processes, which make a search of /proc slow."""
    started.extend(subprocess.Popen(["sleep", "300"]) for _ in range(count))


def eventually(what, test, within=PATIENCE):
    deadline = time.monotonic() + within
    while not test():
        assert time.monotonic() < deadline, f"timed out waiting for {what}"
        time.sleep(0.01)


def read(path):
    if not os.path.exists(path):
        return ""
    with open(path) as file:
        return file.read()


def write(path, text, mode=0o644):
    with open(path, "w") as file:
        file.write(text)
    os.chmod(path, mode)


def are_gone(pid_file):
    pids = read(pid_file).split()
    return pids and not any(read(f"/proc/{pid}/cmdline") for pid in pids)


def parent_of(pid):
    return int(read(f"/proc/{pid}/stat").rpartition(")")[2].split()[1])


def clog(pipe):
    """Fills a pipe, so that whoever writes to it next gets stuck."""
    filler = os.open(f"/proc/self/fd/{pipe}", os.O_WRONLY | os.O_NONBLOCK)
    with contextlib.suppress(BlockingIOError):
        while True:
            os.write(filler, b".")


@contextlib.contextmanager
def slow_report():
    """Holds up writes to the report, as a slow disk would. The wrapper gives up after 5 seconds."""
    with open("run/report.txt") as report:
        fcntl.flock(report, fcntl.LOCK_EX)
        yield


def break_report(make=os.mkdir):
    """Puts a folder, or whatever `make` makes, in the report's place."""
    os.remove("run/report.txt")
    make("run/report.txt")


def expect_working(*files):
    for file in files:
        before = len(read(file))
        eventually(f"{file} to grow", lambda: len(read(file)) > before)


def expect_still(*files):
    time.sleep(0.1)  # A signal takes a moment to arrive.
    before = [read(file) for file in files]
    time.sleep(0.5)
    assert [read(file) for file in files] == before, "the script is still running"


class Listener:
    """Reads lines from a descriptor, with a time limit."""

    def __init__(self, descriptor):
        self.descriptor, self.unread = descriptor, b""

    def hear(self, pattern):
        deadline = time.monotonic() + PATIENCE
        while True:
            while b"\n" in self.unread:
                line, self.unread = self.unread.split(b"\n", 1)
                if found := re.search(pattern, line.decode()):
                    return found
            left = max(deadline - time.monotonic(), 0)
            assert select.select([self.descriptor], [], [], left)[0], f"never heard {pattern}"
            chunk = os.read(self.descriptor, 1 << 16)
            assert chunk, f"the pipe closed before {pattern}"
            self.unread += chunk

    def hear_the_rest(self):
        """Returns all that's left, once the writer has gone."""
        with open(self.descriptor, "rb") as pipe:
            return (self.unread + pipe.read()).decode()


class Person(Listener):
    def __init__(self, name):
        self.answers = os.open(f"run/{name}.answers", os.O_WRONLY)
        super().__init__(os.open(f"run/{name}.prompts", os.O_RDONLY))

    def send(self, line):
        os.write(self.answers, f"{line}\n".encode())

    def code(self):
        """Returns the open prompt's code, which comes with the reply to any nonsense."""
        self.send("?")
        self.hear("^refused: send CODE")
        return self.hear(r"^prompt (\S+)")[1]

    def status(self):
        """Returns what a prompt says of the stage now."""
        self.code()
        self.send("")
        return self.hear(r"^prompt \S+ \((.*?);")[1]

    def confirm(self, word=""):
        """Returns the code that was accepted. A prompt may change just before it's answered."""
        for _ in range(5):
            code = self.code()
            self.send(f"{word} {code}")
            if self.hear("^(confirmed|refused)")[1] == "confirmed":
                return code
        raise AssertionError("every answer was refused")

    def restart(self):
        return self.confirm("restart")


class Run:
    def __init__(self, plan, script, *arguments, **options):
        write("plan", plan)
        write("script", PRELUDE + script + "\n", 0o755)
        self.earlier = len(read("run/report.txt"))
        options.setdefault("stderr", open("console", "w"))
        self.process = start("run", "plan", "run", "--", "./script", *arguments, **options)
        self.reports("run began")

    def report(self):
        return read("run/report.txt")[self.earlier:]

    def reports(self, text, times=1, within=PATIENCE):
        eventually(f"'{text}' in the report", lambda: self.report().count(text) >= times, within)

    def helper(self, name):
        """Returns the watchdog's or the lookout's pid, or none while there isn't one."""
        for pid in filter(str.isdigit, os.listdir("/proc")):
            try:
                if parent_of(pid) == self.process.pid and name in read(f"/proc/{pid}/cmdline"):
                    return int(pid)
            except (OSError, IndexError, UnicodeError):
                pass  # That process has just ended.

    def expect_exit(self, code):
        assert self.process.wait(PATIENCE) == code, f"it exited with {self.process.returncode}"


def start_working(plan, script="work out", **options):
    """Returns the run and bo, once he has confirmed and the script is adding to `out`."""
    run, bo = Run(plan, script, **options), Person("bo")
    bo.confirm()
    expect_working("out")
    return run, bo


def answer_during_a_slow_write(person, word=""):
    person.send("leave")  # This brings a new prompt, with all of its time left.
    code = person.code()
    with slow_report():
        person.send(f"{word} {code}")
        time.sleep(3)
    person.hear("^confirmed")


def events(run):
    return re.findall(r"^\S+Z  (.*)", run.report(), re.MULTILINE)


def expect_last_events(run, *wanted):
    assert events(run)[-len(wanted):] == list(wanted), run.report()


def time_of(run, event):
    return seconds(re.search(rf"^(\S+)Z  {event}", run.report(), re.MULTILINE)[1])


def shifts(run):
    spans = re.findall(r"(\S+)Z to (\S+)Z", run.report())
    return [(seconds(start), seconds(end)) for start, end in spans]


def seconds(date):
    return datetime.fromisoformat(date + "+00:00").timestamp()


def run_tests(names):
    """Runs each function whose name begins with test_, in a folder of its own."""
    top = os.getcwd()
    for name, test in list(names.items()):
        if name.startswith("test_"):
            os.chdir(tempfile.mkdtemp(dir=top))
            try:
                test()
            except BaseException:
                print(f"{name} failed. The console had:\n{read('console')[-3000:]}", file=sys.stderr)
                raise
            finally:
                while started:
                    process = started.pop()
                    process.kill()
                    process.wait()


def run_side_by_side(groups):
    """Runs several groups of tests at once, since they're mostly waiting."""
    for group in groups:
        if os.fork() == 0:
            run_tests(group)
            sys.exit()
    assert not any([os.wait()[1] for _ in groups])
