# Reviews

## 2027-01-08, at 0d01251

I ran the built program on real pipes and processes. These held up: both edges of the typing time;
used, withdrawn and other people's codes; bad plans; odd names, folders and command words; a prompt
pipe fed into its own answers; closing or freezing `attend`; a closed console; replacing the program
and the plan during a run; SIGTERM to all the program's processes; 150 restarts; 5,000 stage changes;
and pausing `timeout`, `strace`, `make`, `flock` and `bash -m`. I didn't try real sudo, `hidepid`,
separate accounts, a hung disk, suspending the machine or setting its date.

Below, every confirmation is well within `fresh-for`, and "lock the report" means holding `flock` on
run/report.txt, as the tests do for a slow disk.

### Bugs, worst first

1. **If the report can't be written, nobody in the crew is told that the line may not be safe.**
   - Input: a plan with `make-safe 3s: ./safe`, which exits with 3. While the script works, stop
     report.txt from growing, as on a full disk (I used a file size limit). Ann sends `leave`.
   - Right: her pipe and bo's get `WARNING: the line may not be safe: exit code 3`. README.md says
     that everyone does.
   - Seen: neither pipe gets another byte, of the lapse, the warning or the end. Only the wrapper's
     console has them, and it exits with 125. With the report locked instead, the last that ann
     hears is a prompt that says `the line is being made safe`.

2. **A stage that the script was never granted is taken to be its stage.**
   - Input: `person ann: operator`, `person cy: safety`, `stage a: operator`, `stage b: safety` and a
     make-safe. The script works in the background in a, and asks for b. Cy sends her code and
     `leave` in one write.
   - Right: make-safe gets `ATTENDED_STAGE=a`, since the script and the line never left a.
   - Seen: it gets `b`, five times out of five, and the script never got past its request.
   - Also: lock the report, and have cy confirm and then ann leave. That should be a lapse (rule 1,
     and "between two stages, the earlier stage's crew attends"). The script worked on in a, with
     no operator and no grant, for the three seconds that I waited, though the wrapper had heard her.

3. **A slow write during a pause turns a good restart into a lapse, which can end the script.**
   - Input: ann and bo are operators, in that order, cy is safety, and there's no make-safe. The
     stages are `a: operator` and `b ends-on-lapse: operator safety`. The script asks for b, and ann
     leaves, so a is paused. Ann and cy confirm. Lock the report for 3 s. Ann leaves at the start of
     that, and bo sends `restart CODE` at 2.5 s.
   - Right: the script goes on into b. NOTES.md says that being stuck is no lapse until a
     confirmation runs out.
   - Seen: `bo restarted stage a`, `stage b started`, and a millisecond later `LAPSE in stage b: the
     wrapper stalled, and its watchdog stepped in; the script is ended`. The exit code is 124. With
     no stage waiting, a is paused again.

4. **A restart doesn't resume a step that's logged by script(1).**
   - Input: the script runs `script -qec ./step log`, where ./step works for 1.5 s. Ann leaves
     during the step, and then restarts.
   - Right: the run finishes with 0, as it does with no lapse. A restart "continues all its
     processes".
   - Seen: ./step finishes, but `script` is stopped, and still is 19 s later. The crew gets the
     warning that it `may have tried to use the terminal`. A second lapse and restart freed it.

5. **Someone is moved out of a role that they could have kept.**
   - Input: `person ann: operator safety`, `person bo: loader safety`, `person cy: operator loader`,
     `stage a: operator` and `stage b: operator loader safety`. Ann is a's operator. Cy, bo and ann
     each answer two prompts, in that order, and then the script asks for b.
   - Right: ann as operator, cy as loader and bo as safety, with no handover. NOTES.md says that
     people keep their roles where possible.
   - Seen: `cy as operator, bo as loader, ann as safety`, and a handover from ann to cy.

6. **With hundreds of people, a `leave` can go unheard for over a minute.**
   - Input: ann, who is last in the plan, attends stage a. The script asks for a stage that needs N
     others in one role. All but one of them answer at once, and then ann leaves.
   - Right: the lapse comes in a moment.
   - Seen: it takes 0.02 s for N = 50, 0.4 s for 100, 11 s for 200 and 71 s for 300. Few crews
     will be that large, but no limit rules it out.

### For the owner to decide

I saw each of these. README.md or NOTES.md allows them, but they could hurt someone.

- **A process that can't be killed doesn't always bring make-safe.** If the script exits with 0 and
  leaves one, the report warns of it, but make-safe doesn't run and the exit code is 0. If a paused
  run is ended, the last word on the line stays `the line is safe`. Should both count as unsafe?
- **A make-safe that can never start is found out only when it's needed.** `run` accepts one with no
  `#!` line, or with Windows line ends, and launches the script. Later it `can't be run`.
- **A # changes a command's words silently.** `./line.sh stop# halt it` passes `stop#`, `halt` and
  `it`, and `./plc stop #2` drops the `#2`. A name with a # is refused. Should these be?
- **A wrapper that dies runs no make-safe, and tells nobody.** The last prompt still says that the
  stage is running. SIGUSR1 skips make-safe just as SIGKILL does. If `stet-exec` is killed too, what
  the script started runs on unattended.
- **A stopped wrapper hears no `leave`, and runs make-safe only when it wakes.** The report hides
  that delay: it dated `the line is being made safe` at the lapse, over three seconds too early.
- **A pause can cut a step short, in a run that then exits with 0.** `gdb -batch -ex run` quits when
  its program gets SIGSTOP. After the restart, the script went on with 1 of 15 steps done.
- **A commands.log that's a link out of the folder gets nothing,** with no warning. A report.txt
  that's such a link is refused at once.
- **A code that a lapse withdraws gets no typing time,** though a new prompt follows, and the ticket
  says "whenever a person gets a new prompt". That's the safer reading.
