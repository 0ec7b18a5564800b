#!/bin/sh
# Runs the built program, $PROGRAM, on real folders. It starts in an empty folder.
set -eu

# Adds a recording, given its name, room and wearer.
describe() {
  mkdir -p "in/$1"
  echo "$1" > "in/$1/imu.csv"
  printf '{"room": "%s", "wearer": "%s", "take": "t-%s", "lighting": "dim", "motion": "slow"}' \
    "$2" "$3" "$2" > "in/$1/recording.json"
}

describe a1 lab ann
describe a2 lab amy
code=0
"$PROGRAM" preview in > report 2> problem || code=$?
[ "$code" -eq 1 ]
grep -q '^2 recordings' report
grep -q 'one group' problem

# Names may have spaces, and bytes that aren't UTF-8.
odd=$(printf 'b \377')
describe "$odd" hall bob
"$PROGRAM" build in out > report
[ "$(cat out/tuning/a1/imu.csv)" = a1 ]
cmp "out/evaluation/$odd/imu.csv" "in/$odd/imu.csv"

describe c1 lab bob
"$PROGRAM" build in out > report
grep -q 'c1 would join the two sides' report
[ "$(ls out/tuning | tr '\n' ' ')" = 'a1 a2 ' ]
[ "$(ls out/evaluation | wc -l)" -eq 1 ]

# The output may be the folder that holds the recordings' folder.
"$PROGRAM" build in . > report
[ "$(cat tuning/a2/imu.csv)" = a2 ]

# Lists each of the recordings' files and folders, with its mode, size, time of change and checksum.
fingerprint() {
  python3 - <<'END'
import hashlib, pathlib
for path in sorted(pathlib.Path("in").rglob("*")):
    if path.name != "split-history.json":
        stat = path.lstat()
        digest = hashlib.sha256(path.read_bytes()).hexdigest() if path.is_file() else ""
        print(ascii(path), stat.st_mode, stat.st_size, stat.st_ctime_ns, digest)
END
}

# Moving a link to the other side leaves the recording behind it alone.
fingerprint > before
"$PROGRAM" build in out --tuned "$odd" > report
cmp "out/tuning/$odd/imu.csv" "in/$odd/imu.csv"
[ -z "$(ls out/evaluation)" ]
fingerprint > after
grep -q imu.csv before
cmp before after
