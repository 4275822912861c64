# Reviews

## 2027-01-08, at 0d01251

I ran the built program on real pipes and processes. These held up: both edges of the typing time;
used, withdrawn and other people's codes; bad plans; odd names, folders and command words; a prompt
pipe fed into its own answers; closing or freezing `attend`; a closed console; replacing the program
and the plan during a run; SIGTERM to all the program's processes; 150 restarts; 5,000 stage changes;
and pausing `timeout`, `strace`, `make`, `flock` and `bash -m`. I didn't try real sudo, `hidepid`,
separate accounts, a hung disk, suspending the machine or setting its date.

Below, every confirmation is well within `fresh-for`, and "lock the report" means holding `flock` on
run/report.txt, as the tests do for a slow disk.

### Bugs, worst first

1. **If the report can't be written, nobody in the crew is told that the line may not be safe.**
   - Input: a plan with `make-safe 3s: ./safe`, which exits with 3. While the script works, stop
     report.txt from growing, as on a full disk (I used a file size limit). Ann sends `leave`.
   - Right: her pipe and bo's get `WARNING: the line may not be safe: exit code 3`. README.md says
     that everyone does.
   - Seen: neither pipe gets another byte, of the lapse, the warning or the end. Only the wrapper's
     console has them, and it exits with 125. With the report locked instead, the last that ann
     hears is a prompt that says `the line is being made safe`.

2. **A stage that the script was never granted is taken to be its stage.**
   - Input: `person ann: operator`, `person cy: safety`, `stage a: operator`, `stage b: safety` and a
     make-safe. The script works in the background in a, and asks for b. Cy sends her code and
     `leave` in one write.
   - Right: make-safe gets `ATTENDED_STAGE=a`, since the script and the line never left a.
   - Seen: it gets `b`, five times out of five, and the script never got past its request.
   - Also: lock the report, and have cy confirm and then ann leave. That should be a lapse (rule 1,
     and "between two stages, the earlier stage's crew attends"). The script worked on in a, with
     no operator and no grant, for the three seconds that I waited, though the wrapper had heard her.

3. **A slow write during a pause turns a good restart into a lapse, which can end the script.**
   - Input: ann and bo are operators, in that order, cy is safety, and there's no make-safe. The
     stages are `a: operator` and `b ends-on-lapse: operator safety`. The script asks for b, and ann
     leaves, so a is paused. Ann and cy confirm. Lock the report for 3 s. Ann leaves at the start of
     that, and bo sends `restart CODE` at 2.5 s.
   - Right: the script goes on into b. NOTES.md says that being stuck is no lapse until a
     confirmation runs out.
   - Seen: `bo restarted stage a`, `stage b started`, and a millisecond later `LAPSE in stage b: the
     wrapper stalled, and its watchdog stepped in; the script is ended`. The exit code is 124. With
     no stage waiting, a is paused again.

4. **A restart doesn't resume a step that's logged by script(1).**
   - Input: the script runs `script -qec ./step log`, where ./step works for 1.5 s. Ann leaves
     during the step, and then restarts.
   - Right: the run finishes with 0, as it does with no lapse. A restart "continues all its
     processes".
   - Seen: ./step finishes, but `script` is stopped, and still is 19 s later. The crew gets the
     warning that it `may have tried to use the terminal`. A second lapse and restart freed it.

5. **Someone is moved out of a role that they could have kept.**
   - Input: `person ann: operator safety`, `person bo: loader safety`, `person cy: operator loader`,
     `stage a: operator` and `stage b: operator loader safety`. Ann is a's operator. Cy, bo and ann
     each answer two prompts, in that order, and then the script asks for b.
   - Right: ann as operator, cy as loader and bo as safety, with no handover. NOTES.md says that
     people keep their roles where possible.
   - Seen: `cy as operator, bo as loader, ann as safety`, and a handover from ann to cy.

6. **With hundreds of people, a `leave` can go unheard for over a minute.**
   - Input: ann, who is last in the plan, attends stage a. The script asks for a stage that needs N
     others in one role. All but one of them answer at once, and then ann leaves.
   - Right: the lapse comes in a moment.
   - Seen: it takes 0.02 s for N = 50, 0.4 s for 100, 11 s for 200 and 71 s for 300. Few crews
     will be that large, but no limit rules it out.

### For the owner to decide

I saw each of these. README.md or NOTES.md allows them, but they could hurt someone.

- **A process that can't be killed doesn't always bring make-safe.** If the script exits with 0 and
  leaves one, the report warns of it, but make-safe doesn't run and the exit code is 0. If a paused
  run is ended, the last word on the line stays `the line is safe`. Should both count as unsafe?
- **A make-safe that can never start is found out only when it's needed.** `run` accepts one with no
  `#!` line, or with Windows line ends, and launches the script. Later it `can't be run`.
- **A # changes a command's words silently.** `./line.sh stop# halt it` passes `stop#`, `halt` and
  `it`, and `./plc stop #2` drops the `#2`. A name with a # is refused. Should these be?
- **A wrapper that dies runs no make-safe, and tells nobody.** The last prompt still says that the
  stage is running. SIGUSR1 skips make-safe just as SIGKILL does. If `stet-exec` is killed too, what
  the script started runs on unattended.
- **A stopped wrapper hears no `leave`, and runs make-safe only when it wakes.** The report hides
  that delay: it dated `the line is being made safe` at the lapse, over three seconds too early.
- **A pause can cut a step short, in a run that then exits with 0.** `gdb -batch -ex run` quits when
  its program gets SIGSTOP. After the restart, the script went on with 1 of 15 steps done.
- **A commands.log that's a link out of the folder gets nothing,** with no warning. A report.txt
  that's such a link is refused at once.
- **A code that a lapse withdraws gets no typing time,** though a new prompt follows, and the ticket
  says "whenever a person gets a new prompt". That's the safer reading.

## 2027-01-08, a second review, at 8013ac2

I looked where the first review didn't: how the wrapper is launched, the processes around it, and
what happens during a kill. These held up: a run inside another run; a report cut short; deleting
the run's folder or the working folder (make-safe still ran); `nohup`, closed standard streams, and
blocked or ignored signals; a console that's a file, a socket or a terminal; Unicode stage names;
an argument that isn't UTF-8; odd and huge times in `check`; pausing an ordinary script beside 3,000
other processes; and 45 s of orphans and fast prompts, with no leak to speak of. I didn't retry the
first review's bugs, or try what it says that it left out.

Unless an input says otherwise, the plan has `person ann: operator`, `stage a: operator` and
`make-safe 1s: true`, and ann has just confirmed.

### Bugs, worst first

7. **A step that keeps relaunching itself is never paused, and the line is called safe.**
   - Input: the script is `setsid ./hop; sleep 60`, or the same with `timeout 60 ./hop`. ./hop is a
     shell script that adds a line to a file, runs `./hop &` and exits. (Give it a stop file.) The
     machine has about 400 processes. Ann leaves.
   - Right: the file stops growing (rules 1 and 10), or else the run ends, as NOTES.md says that it
     does when a process can't be paused.
   - Seen: `the script is paused` and `the line is safe`, with no warning. The file went on growing
     by about 2,700 lines a second, in 19 pauses of 19, for as long as I watched (up to 10 s). Ending
     the run did stop it. It takes very short steps: with `sleep 0.01` in ./hop it was always paused,
     though up to 0.6 s after `the line is safe` when there were 3,000 processes.

8. **Ending a paused script can wake a step, which runs its cleanup after the line is safe.**
   - Input: the script is `script -qec ./step log`. ./step is a bash script that sets
     `trap 'echo moved >> cleanup' EXIT`, and loops on `sleep .05`. Ann leaves. After `the line is
     safe`, send the wrapper SIGINT.
   - Right: nothing is written. "An ended script gets no time to clean up", nobody is attending, and
     nobody restarted it (rules 1 and 5).
   - Seen: the trap ran in 10 runs of 20, and make-safe didn't run again. It also ran at 13 of 20
     lapses in an `ends-on-lapse` stage. Under `setsid -w sh -c 'timeout 30 ./step; :'` it was 19 of
     20 each way, and for a plain `./step`, never. It has only a moment, but one write can move a line.

9. **A make-safe that finds the simulator by `pkill -f` gets the wrong verdict, either way.**
   - Input: `make-safe 2s: pkill -USR1 -f line_sim.py`, and a `python3 line_sim.py` that runs outside
     the script and handles SIGUSR1. Ann leaves. (I added `-s`, to keep to my own session.)
   - Right: `the line is safe`, and she can restart. The command did its job.
   - Seen: the simulator got its signal, but then came `WARNING: the line may not be safe: signal 10`.
     The script was killed, and the exit code was 125. With `-STOP`, the reason is `timed out`.
   - Also: with `pkill -TERM -f line_sim.py` and no such simulator, as after a typo, it should fail
     with exit code 1. The report says `the line is safe`.

10. **The wrapper kills a process that neither the script nor a command started.**
    - Input: launch it by `sh -c './start-sim & exec main run plan run ./script'`, where ./start-sim
      is `setsid ./sim & sleep 1`. Ann confirms at 0.3 s. The script is `sleep 2; exit 1`, and
      make-safe needs the simulator to be alive.
    - Right: the simulator is left alone, the line is safe, and the exit code is 1. That's what
      happens without the `exec`.
    - Seen: the simulator is killed without a word, so make-safe fails, and the exit code is 125.

11. **After Ctrl-Z, a run that's piped into `tee` restarts and then hangs, with no warning.**
    - Input: at an interactive bash, `main run plan run ./script 2>&1 | tee log`, with no make-safe
      and a script that prints as it works. Press Ctrl-Z, and have ann restart.
    - Right: the script goes on, since Ctrl-Z is just a lapse. At the least, the crew is told.
    - Seen: `tee` stays stopped, so the script blocks mid-step once the pipe is full. Ten seconds
      after the restart, prompts still said `stage a is running`. The terminal shows nothing after
      `^Z`, not even the lapse, and there's no shell prompt at which to type `fg`.

12. **A script that gives up waiting for one stage, and asks for another, is granted the first.**
    - Input: add `person cy: safety`, `stage fast ends-on-lapse: operator safety` and
      `stage cool: operator`. The script asks for fast, gives up by `read -t 1`, and asks for cool.
      Cy confirms three seconds later.
    - Right: no grant of fast. README.md says that a stage is granted "only if the script last asked
      for that one", and lists that as proved.
    - Seen: cool doesn't start, though ann is fresh. When cy confirms, the script reads `granted
      fast`. In the same millisecond the report moves on to cool, which needs nobody as safety.

### For the owner to decide

I saw each of these too. The documents allow them or say nothing, but they could hurt someone.

- **A long run's summary can wipe out `WARNING: the line may not be safe`.** After 1,000 stage
  changes and a failed make-safe, a reader that emptied its pipe every 0.1 s missed the warning in
  9 runs of 9. `attend` got it, but its summary was usually cut off. report.txt was whole.
- **A paused script keeps its locks.** If it and make-safe both use `flock port …`, a lapse during
  that step ends in `timed out`, with the line never stopped.
- **The script's own log can lose its end.** With `exec > >(FILTER)`, where the filter is a shell loop
  that dates each line, the last line was lost in 20 runs of 20. `tee` and `gzip` kept it.
- **The script can't open an argument such as `<(seq 3)`.** Mine did none of its steps, and exited
  with 0.
- **Tidying the folder during a run isn't noticed.** After `rm run/*`, `echo leave > run/ann.answers`
  succeeds and the script works on. After `mv run old`, a second run starts in run, and its report
  gets the first run's `ann left` and `LAPSE`.
- **Two `attend`s for one person share out their lines.** One got 18 prompts and the other 4, so a
  forgotten terminal can take a warning.
- **Asking for the current stage needs no fresh crew.** A script that sets up for a while, and then
  asks for the plan's first stage, is granted it on a confirmation older than `fresh-for`.
