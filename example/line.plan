prompt-every 20s   # how long an unanswered prompt lasts
typing-time  5s    # how long its code stays good once it has changed
fresh-for    40s   # how recent a confirmation has to be, to start or restart a stage
warn-after   45s   # the age at which it draws a warning
lapse-after  60s   # the age at which it stops counting

person ann: operator safety
person bo:  operator
person cy:  safety

stage warm-up: operator
stage conveyor: operator safety
stage overspeed ends-on-lapse: operator safety

make-safe  10s: example/line.sh stop      # after a lapse, or a run that ends badly
make-ready 30s: example/line.sh restore   # at a restart, before the script goes on
