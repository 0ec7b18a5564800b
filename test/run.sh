#!/bin/sh
# Runs the built program, $PROGRAM, on real folders. It starts in an empty folder.
set -eu

# Adds a recording, given its name, room and wearer.
describe() {
  mkdir -p "in/$1"
  echo "$1" > "in/$1/imu.csv"
  printf '{"room": "%s", "wearer": "%s", "take": "t-%s", "lighting": "dim", "motion": "slow"}' \
    "$2" "$3" "$2" > "in/$1/recording.json"
}

describe a1 lab ann
describe a2 lab amy
"$PROGRAM" preview in | grep -q '^2 recordings'
