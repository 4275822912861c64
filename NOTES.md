# Notes

## Rules that must always hold
1. My script and make-ready run only while every role of the stage is filled by someone who is still
   confirming.
2. A stage starts only when all its roles are freshly confirmed. My script's stage, and so the crew
   that it needs, changes only when it's granted another.
3. Nobody fills two roles at once, or a role that the plan doesn't give them.
4. An old or repeated answer never extends anyone's attendance. A code is good once, while its
   prompt is open and within `prompt-every`, and then for any `typing-time`, even if the next prompt
   is late. A lapse or a `leave` withdraws it at once. A confirmation's age counts from its own
   code's prompt, however late it's typed.
5. After a lapse, confirmations alone never resume my script or start make-ready. Someone has to ask
   for a restart. My script goes on only once the plan's make-safe and then its make-ready have
   succeeded since that lapse.
6. The report shows who covered each stage, and every handover.
7. If part of my script stays stopped while its stage is running, the crew is told. Looking for
   that, or warning of it, never lets my script run unattended, and never causes a lapse.
8. No two of my script, make-safe and make-ready ever run at once. The exception is that make-safe
   runs beside a process that the wrapper has given up on killing.
9. Once I'm told that my script is paused, the wrapper lets no part of it take another step before a
   restart, however the run ends. The exception is an outright kill of the wrapper, or of the
   script's first process.
10. Whatever happens to the report, the crew is told when the line may not be safe. The exception is
    a disk that hangs outright.

## Other rules

### Plans and prompts
- `prompt-every` and any `typing-time` together are at most `fresh-for` and `warn-after`.
  `typing-time` is above zero and less than `prompt-every`. `fresh-for` is at most `lapse-after`,
  and `warn-after` is less than it.
- A plan is refused if everyone together couldn't cover one of its stages. Names can't have a slash,
  a comma, a colon, a # or a control character. A comment's # begins its line or follows a space.
- A new prompt follows each right answer to the open one. After a wrong answer, or an earlier code
  in its typing time, the open one stays and is shown again. An earlier code never replaces a newer
  confirmation.
- Setting the machine's date changes no confirmation's age, and time that it spends asleep counts.

### Stages and restarts
- Roles are assigned automatically. People keep theirs where possible, and a free one goes to
  whoever answered the most recent prompt. Taking over needs a confirmation that still counts, but
  not a fresh one. A role that changes hands at a new stage, or across a pause, is a handover too.
- After the first, stages may come in any order and may repeat. Asking for the current stage is
  granted at once. Asking for one that isn't in the plan ends the run.
- A start is written to the report before anything is let go. If the crew stopped being fresh over
  half a second ago by then, a launch or a restart becomes a lapse. A new stage whose crew goes
  stale or breaks up is no lapse, and the report says again that it's waiting.
- Anyone who can fill a role of the paused stage may restart it. A restart is refused while the line
  is being made safe, or the stage is restarting. One that's refused counts as a confirmation, and
  has to be sent again.
- Once the line is ready, the script goes on as soon as a fresh crew can be found, with no second
  restart.

### Pausing and ending
- Pausing is by SIGSTOP, so the script's own timers run on, and a restart continues all its
  processes. Parents stop first, so that a shell doesn't skip a stopped job. On an overloaded
  machine that can delay the children by up to half a second.
- If the wrapper is stopped or stuck, a watchdog pauses the script half a second after the crew's
  first confirmation runs out. That's a lapse, and being stuck is none before then. A paused script
  that's continued just as the wrapper gets stuck is stopped again in about two seconds.
- Ctrl-Z at the wrapper is a lapse. Any signal that would end the wrapper, and that it can catch,
  kills the script and ends the run. One that it was started with ignored does nothing, unless it's
  SIGINT, SIGQUIT or SIGTERM. The wrapper's death kills the script too.
- The run ends if one of the script's processes can't be paused, if they keep starting faster than
  they can be paused, if the report can't be written, if /proc hides the script at its launch, or if
  the watchdog dies. A pause that fails still stops all that it can.
- The script's standard input is empty, and whatever it leaves running is killed when it exits. An
  ended script or make-ready gets no time to clean up.
- If the wrapper can't tell whether the script's end or a lapse came first in an `ends-on-lapse`
  stage, it's taken to be the lapse.
- The wrapper gives up on a process that can't be killed after about three seconds, leaves it
  stopped if it can, and warns of it in the report. A make-safe that succeeds beside it still fails,
  with `a process can't be killed`. A command that exits with 0 but leaves one has `timed out`.

### The warning of a stopped process
- It comes within three seconds, once, and prompts say so while the stop lasts. A process that's
  stopped on purpose or by a debugger counts. A pause doesn't, and nor do stops of under half a
  second, however many. It continues, pauses and ends nothing.
- It can come again after a restart, or once nothing has been stopped for about a second, but not
  just for a new stage. If the process that looks for stops dies or can't start, it's tried again.

### make-safe and make-ready
- A plan gives each at most once. They run in the wrapper's working folder, with empty input and no
  terminal. Each is killed at its limit, even while the wrapper is stopped, and whatever it started
  is killed when it ends.
- make-safe needs nobody attending. It also runs after a lapse that comes before the launch, and at
  any end of the run while a stage is restarting. A lapse or the run's end kills make-ready first.
- A run that's ending waits for make-safe. Meanwhile nobody is on shift, prompts say that the stage
  has ended, and further signals change nothing.
- The wrapper's helpers have nothing of the plan's in their command lines.
- commands.log gets their output and errors, and each run adds to it. It has to be a regular file,
  and what it can't take is lost.

### The report and the pipes
- A folder serves one run at a time. Each run adds to its report.txt, with times in UTC. A run
  that's killed outright leaves its events there, but no summary.
- A lapse is dated when the crew ran out, `the line is being made safe` when make-safe starts, and a
  new crew's shifts and handovers at the grant.
- Everyone sees the report's lines. Events that it hasn't taken are shown once the run is over and
  make-safe has its verdict, and a summary that it can't take is shown only on the console. The
  warning of a stopped process is shown at once, written when it can be, and synced with the next
  event.
- The wrapper waits five seconds for the report's lock. With a make-safe, it listens meanwhile.
- A console that isn't being read, as after Ctrl-S, holds nothing up. Its lines wait, but only for
  two seconds once the run has ended.
- New pipes are private to the wrapper's user. Existing ones keep their owner and mode, so they can
  be given to each person's account. A prompt pipe that fills up loses its unread lines.
