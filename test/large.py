#!/usr/bin/env python3
"""Splits a large collection with the built program as it changes, and checks the folders of links.

The number of recordings can be given as an argument.
"""
import json
import os
import pathlib
import random
import re
import shutil
import subprocess
import sys
import time

PROGRAM = os.environ["PROGRAM"]
COUNT = int(sys.argv[1]) if len(sys.argv) > 1 else 20_000
SITES = COUNT // 20
CONDITIONS = {"lighting": ["bright", "dim", "dark", "flicker"], "motion": ["still", "walk", "run"]}
rng = random.Random(1)
described = {}


def describe(name, room, wearer):
    description = {"room": room, "wearer": wearer, "take": name}
    for field, values in CONDITIONS.items():
        description[field] = rng.choices(values, [8, 4, 2, 1][: len(values)])[0]
    described[name] = description
    os.makedirs(f"in/{name}", exist_ok=True)
    with open(f"in/{name}/recording.json", "w") as file:
        json.dump(description, file)


def ties(names):
    return {(field, described[name][field]) for name in names for field in ("room", "wearer")}


def run(*arguments):
    return subprocess.check_output([PROGRAM, *arguments], text=True)


def announced(report, side):
    lines = re.findall(f"^  {side}: (.*)", report, re.MULTILINE)
    return {name for line in lines for name in line.split(", ")}


def build(earlier_tuning, earlier_evaluation):
    preview = run("preview", "in")
    start = time.monotonic()
    report = run("build", "in", "out")
    print(f"{report.splitlines()[-1]} {time.monotonic() - start:.1f} s")
    tuning, evaluation = (set(os.listdir(f"out/{side}")) for side in ("tuning", "evaluation"))
    assert not ties(tuning) & ties(evaluation)
    assert report == preview
    assert tuning == earlier_tuning | announced(preview, "tuning")
    assert evaluation == earlier_evaluation | announced(preview, "evaluation")
    return report, tuning, evaluation


# Each site has its own rooms and wearers.
for number in range(COUNT):
    site = rng.randrange(SITES)
    describe(f"first-{number}", f"{site}-{rng.randrange(3)}", f"{site}-{rng.randrange(3)}")

_, tuning, evaluation = build(set(), set())
assert len(tuning) + len(evaluation) == COUNT
for field, values in CONDITIONS.items():
    for value in values:
        names = {name for name in described if described[name][field] == value}
        assert abs(len(names & evaluation) - len(names) / 5) <= 2, (field, value)

# Then new wearers travel between the sites.
for number in range(COUNT // 4):
    describe(f"later-{number}", f"{rng.randrange(SITES)}-0", f"visitor-{rng.randrange(SITES)}")

report, later_tuning, later_evaluation = build(tuning, evaluation)
assert tuning <= later_tuning and evaluation <= later_evaluation
held = described.keys() - later_tuning - later_evaluation
assert held and report.count("would join the two sides") == len(held)
for side_ties in (ties(later_tuning), ties(later_evaluation)):
    assert all(ties([name]) & side_ties for name in held)

# Then a third of the recordings are excluded, and put back.
def mark(names, is_excluded):
    for name in names:
        with open(f"in/{name}/recording.json", "w") as file:
            json.dump({**described[name], "exclude": is_excluded}, file)


excluded = held | set(sorted(described)[::3])
mark(excluded, True)
report, _, _ = build(later_tuning - excluded, later_evaluation - excluded)
listed = "".join(f"  {name}\n" for name in sorted(excluded))
assert report.startswith(f"Excluded\n{listed}\nBalance\n")
mark(excluded, False)
assert build(later_tuning, later_evaluation)[1:] == (later_tuning, later_evaluation)

# Then half of the tuning folders are reused for recordings in evaluation's rooms.
rooms = sorted({described[name]["room"] for name in later_evaluation})
reused = sorted(later_tuning)[::2]
for name in reused:
    describe(name, rng.choice(rooms), "stranger")

history = pathlib.Path("in/split-history.json").read_bytes()
start = time.monotonic()
refused = subprocess.run([PROGRAM, "build", "in", "out"], capture_output=True, text=True)
print(f"{len(reused)} reused folders are refused. {time.monotonic() - start:.1f} s")
assert (refused.returncode, refused.stdout) == (1, "")
assert re.findall("--tuned (.*)", refused.stderr) == reused
assert pathlib.Path("in/split-history.json").read_bytes() == history
assert set(os.listdir("out/evaluation")) == later_evaluation

# In a new collection, both sides visit many sites, and one long route leads from one to the other.
shutil.rmtree("in")
shutil.rmtree("out")
describe("t", "lab", "ann")
describe("e", "hall", "bob")
run("build", "in", "out", "--tuned", "t")
for site in range(SITES // 2):
    for number, wearer in enumerate(["ann", "bob"] + [f"host-{site}"] * 18):
        describe(f"site-{site}-{number}", f"site-{site}", wearer)

route = ["ann"] + [f"walker-{number}" for number in range(COUNT // 4)] + ["bob"]
for stop in range(len(route) - 1):
    describe(f"to-{stop}", f"stop-{stop}", route[stop])
    describe(f"from-{stop}", f"stop-{stop}", route[stop + 1])

report, tuning, evaluation = build({"t"}, {"e"})
assert report.count("would join the two sides") == SITES // 2 + 1
assert abs(len(evaluation) / len(tuning | evaluation) - 0.2) < 0.01

# Last, in a new collection, the first folder is deleted and the rest are renumbered.
shutil.rmtree("in")
shutil.rmtree("out")
for number in range(COUNT):
    describe(f"rec-{number}", f"{number // 20}", f"{number // 20}")

run("build", "in", "out")
history = pathlib.Path("in/split-history.json").read_bytes()
shutil.rmtree("in/rec-0")
for number in range(1, COUNT):
    os.rename(f"in/rec-{number}", f"in/rec-{number - 1}")

start = time.monotonic()
command = [PROGRAM, "build", "in", "out"]
refused = subprocess.run(command, capture_output=True, text=True, timeout=30)
print(f"A renumbering is refused. {time.monotonic() - start:.1f} s")
assert (refused.returncode, refused.stdout) == (1, "") and "renumbered" in refused.stderr
assert pathlib.Path("in/split-history.json").read_bytes() == history
