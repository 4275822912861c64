# Notes

## Rules that must always hold
1. My script runs only while every role of its stage is filled by someone who is still confirming.
2. A stage starts only when all its roles are freshly confirmed.
3. Nobody fills two roles at once, or a role that the plan doesn't give them.
4. An old or repeated answer never extends anyone's attendance.
5. After a lapse, confirmations alone never resume my script. Someone has to ask for a restart.
6. The report shows who covered each stage, and every handover.
7. If part of my script stays stopped while its stage is running, the crew is told.
8. Looking for stopped processes, or warning of them, never lets my script run unattended, and never
   causes a lapse.
9. After a lapse, my script goes on only once the plan's make-safe and then its make-ready have
   succeeded since that lapse.
10. No two of my script, make-safe and make-ready ever run at once. The only exception is that
    make-safe runs beside a process that the wrapper has given up on killing.
11. make-ready runs only after a restart, and only while every role of the stage is filled by
    someone who is still confirming.
12. A confirmation's age counts from when its own code's prompt was issued, however late it's typed.
13. A plan without `typing-time` accepts a code only for the open prompt, within `prompt-every`.
14. Once I'm told that my script is paused, the wrapper lets no part of it take another step before
    a restart, however the run ends. The exception is an outright kill of the wrapper, or of the
    script's first process.
15. Whatever happens to the report, the crew is told when the line may not be safe. The exception is
    a disk that hangs outright.
16. My script's stage, and so the crew that it needs, changes only when it's granted another.

## Other rules
- A new prompt follows each right answer to the open one, and a wrong answer leaves that open.
- The typing time is only for a code that's still good. One that has been used, or withdrawn by a
  lapse or a `leave`, is refused at once (rule 4).
- If a new prompt comes late, as from a stuck wrapper, the typing time counts from when it was due.
  So no answer is accepted that's already stale, or past its warning.
- Someone who has answered the newer prompt can still send the earlier code in its typing time. They
  keep the newer confirmation.
- Setting the machine's date changes no confirmation's age, and time that it spends asleep counts.
- A plan gives all four times. `prompt-every` is at most `fresh-for` and `warn-after`, `fresh-for`
  is at most `lapse-after`, and `warn-after` is less than it.
- A plan is refused if everyone together couldn't cover one of its stages. Names can't have a slash,
  a comma, a colon, a # or a control character. A comment's # begins its line or follows a space.
- Roles are assigned automatically. People keep theirs where possible, and a free one goes to
  whoever answered the most recent prompt. Taking over needs a confirmation that still counts, but
  not a fresh one.
- A role that changes hands at a new stage, or across a pause, is reported as a handover too.
- After the first, stages may come in any order and may repeat. Asking for the current stage is
  granted at once. Asking for one that isn't in the plan ends the run.
- `stage NAME started` is written before the grant, and the new crew's shifts and handovers date
  from the grant. If one of them leaves first, or stopped being fresh over half a second ago, that's
  no lapse. Whatever keeps a start from being granted, the report says again that it's waiting.
- Anyone who can fill a role of the paused stage may restart it.
- A launch or a restart is written to the report before the script or make-ready is let go. If the
  crew stopped being fresh over half a second ago by then, as after a slow write, that's a lapse.
- A lapse withdraws every open prompt, so the whole crew confirms again. A restart that's refused
  counts as a confirmation, and has to be sent again.
- Ctrl-Z at the wrapper is a lapse. Ctrl-C, or the wrapper's death, kills the script.
- Any signal that would end the wrapper, and that it can catch, ends the run as SIGTERM does. One
  that it was started with ignored does nothing, unless it's SIGINT, SIGQUIT or SIGTERM.
- An ended script or make-ready gets no time to clean up. It's stopped before it's killed, so a
  process that can be stopped but not killed stays stopped.
- If the wrapper is stopped or stuck, a watchdog process pauses the script half a second after the
  crew's first confirmation runs out, and that's a lapse. Being stuck is no lapse before then.
- If the wrapper can't tell whether the script's end or a lapse came first in an `ends-on-lapse`
  stage, the run exits with 124.
- A console that isn't being read, as after Ctrl-S, holds nothing up. Its lines wait, but only for
  two seconds once the run has ended.
- Pausing is by SIGSTOP, so the script's own timers run on, and a restart continues all its
  processes. If something else continues them, they're stopped again in about a quarter of a
  second, or in about two seconds if the wrapper has just got stuck.
- A pause stops parents before their children, so that a shell doesn't skip a stopped job. On an
  overloaded machine that can delay the children by up to half a second.
- The run ends if one of the script's processes can't be paused (as under sudo), if they keep
  starting faster than they can be paused, if the report can't be written, if /proc hides the script
  at its launch, or if the watchdog dies. A pause that fails still stops all that it can.
- A lookout process looks for stopped processes every half second while the script may run. One that
  a debugger holds counts, and brief stops don't add up. A break of under about a second between two
  stops may draw no second warning, and a new stage draws none. A lookout that dies, or can't be
  started, is tried again, and the run goes on.
- If the report is locked or can't be written, the crew still gets that warning at once, and the run
  goes on. The report gets it as soon as it can. It's synced to the disk with the next event.
- A machine with `hidepid` isn't refused, and the script gets no cgroup.
- The script's standard input is empty, and whatever it leaves running is killed when it exits. If a
  process can't be killed, however the run ends, the report warns of it. The exit code is unchanged,
  unless make-safe runs beside it. Then it's 125, and the line is never reported as safe.
- A folder serves one run at a time. Each run adds to its report.txt, with times in UTC. A run
  that's killed outright leaves its events there, but no summary. Events that the report hasn't
  taken are shown to everyone once the run is over and make-safe has its verdict. A summary that it
  can't take is shown only on the console.
- New pipes are private to the wrapper's user. Existing ones keep their owner and mode, so they can
  be given to each person's account. Everyone sees the report's lines, and a prompt pipe that fills
  up loses its unread ones.
- A lapse that comes before the script's launch runs make-safe too. So does any end of the run while
  a stage is restarting, even if make-ready has yet to start or has finished.
- `the line is being made safe` is dated when make-safe starts. A lapse is dated when the crew ran
  out, even if the wrapper only learns of it later.
- While a run that's ending waits for make-safe, nobody is on shift, prompts say that the stage has
  ended, and further signals change nothing.
- A restart while the stage is restarting is refused, and counts as a confirmation. Once the line is
  ready, someone who is freshly confirmed takes over from someone who isn't.
- make-safe and make-ready have no terminal. Their limits hold even while the wrapper is stopped.
  One that exits with 0, but leaves a process that can't be killed, has `timed out`.
- commands.log has to be a regular file, and each run adds to it. Output that it can't take is lost.
- With a make-safe, the wrapper goes on listening during the five seconds for which it waits for the
  report's lock.
