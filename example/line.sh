#!/bin/sh
# Commissions a pretend production line. The plan also runs it with `stop` and `restore`.
set -e

case "$1" in
  stop) echo "stopping the line in $ATTENDED_STAGE"; sleep 2; exit ;;
  restore) echo "bringing the line back for $ATTENDED_STAGE"; sleep 4; exit ;;
esac

# Returns once the stage may start.
stage() { echo "$1" >&3; read -r reply <&4; [ "$reply" = "granted $1" ]; }

ramp() {
  for percent in 20 40 60 80 100; do
    echo "$1 at $percent%"
    sleep 5
  done
}

stage warm-up
ramp heater
stage conveyor
ramp belt
stage overspeed
ramp overdrive
echo "the line has passed"
