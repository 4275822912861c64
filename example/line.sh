#!/bin/sh
# Commissions a pretend production line.
set -e

# Returns once the stage may start.
stage() { echo "$1" >&3; read -r reply <&4; [ "$reply" = "granted $1" ]; }

ramp() {
  for percent in 20 40 60 80 100; do
    echo "$1 at $percent%"
    sleep 5
  done
}

stage warm-up
ramp heater
stage conveyor
ramp belt
stage overspeed
ramp overdrive
echo "the line has passed"
