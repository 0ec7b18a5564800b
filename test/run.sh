#!/bin/sh
# Runs the built program, $PROGRAM, on real folders. It starts in an empty folder.
set -eu

# Adds a recording, given its name, room and wearer.
describe() {
  mkdir -p "in/$1"
  echo "$1" > "in/$1/imu.csv"
  printf '{"room": "%s", "wearer": "%s", "take": "t-%s", "lighting": "dim", "motion": "slow"}' \
    "$2" "$3" "$2" > "in/$1/recording.json"
}

describe a1 lab ann
describe a2 lab amy
code=0
"$PROGRAM" preview in > report 2> problem || code=$?
[ "$code" -eq 1 ]
grep -q '^2 recordings' report
grep -q 'one group' problem

# Names may have spaces, and bytes that aren't UTF-8.
odd=$(printf 'b \377')
describe "$odd" hall bob
"$PROGRAM" build in out > report
[ "$(cat out/tuning/a1/imu.csv)" = a1 ]
cmp "out/evaluation/$odd/imu.csv" "in/$odd/imu.csv"

describe c1 lab bob
"$PROGRAM" build in out > report
grep -q 'c1 would join the two sides' report
[ "$(ls out/tuning | tr '\n' ' ')" = 'a1 a2 ' ]
[ "$(ls out/evaluation | wc -l)" -eq 1 ]

# The output may be the folder that holds the recordings' folder.
"$PROGRAM" build in . > report
[ "$(cat tuning/a2/imu.csv)" = a2 ]
