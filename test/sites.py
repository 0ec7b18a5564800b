#!/usr/bin/env python3
"""Untangles sites that a few visits tie together, with the built program.

The number of small collections can be given as an argument.
"""
import json
import os
import random
import re
import subprocess
import sys
import time
from collections import Counter, defaultdict

PROGRAM = os.environ["PROGRAM"]
COLLECTIONS = int(sys.argv[1]) if len(sys.argv) > 1 else 8
CONDITIONS = {"lighting": ["bright", "dim", "dark"], "motion": ["still", "walk", "run"]}


def draw(rng, count, sites, visits, skew):
    """Each site has 3 rooms, 4 wearers and its own mix. The last fifth are crops."""
    sizes = [rng.uniform(0.5, 1.5) for _ in range(sites)]
    mixes = defaultdict(lambda: [rng.uniform(0.2, 1) ** skew for _ in range(3)])
    originals = []
    for number in range(count * 4 // 5):
        [site] = rng.choices(range(sites), sizes)
        home = (site + rng.randrange(1, sites)) % sites if number < visits else site
        room, wearer = f"{site}-{rng.randrange(3)}", f"{home}-{rng.randrange(4)}"
        description = {"room": room, "wearer": wearer, "take": f"r{number}"}
        for field, values in CONDITIONS.items():
            [description[field]] = rng.choices(values, mixes[site, field])
        originals.append(description)
    return originals + rng.choices(originals, k=count // 5)


def write(folder, described, target):
    for number, description in enumerate(described):
        os.makedirs(f"{folder}/r{number}")
        with open(f"{folder}/r{number}/recording.json", "w") as file:
            file.write(json.dumps(description))
    with open(f"{folder}/split-targets.json", "w") as file:
        json.dump({"evaluation": target}, file)


def run(*arguments):
    start = time.monotonic()
    report = subprocess.check_output([PROGRAM, *arguments], text=True, timeout=60)
    print(f"{report.splitlines()[-1]} {time.monotonic() - start:.1f} s")
    return report


def percent(part, whole):
    return (200 * part + whole) // (2 * whole)


def divisions_by_site(described, sites, target):
    """For each allowed one, whether its mix is off and how many it holds out."""
    between = defaultdict(Counter)
    for each in described:
        ends = tuple(int(each[field].split("-")[0]) for field in ("room", "wearer"))
        between[ends].update(["all", each["lighting"], each["motion"]])
    for chosen in range(1, 2**sites - 1):
        sides = [Counter(), Counter()]
        for (site, home), counts in between.items():
            if chosen >> site & 1 == chosen >> home & 1:
                sides[chosen >> site & 1].update(counts)
        evaluated, placed = sides[1], sides[0] + sides[1]
        if abs(percent(evaluated["all"], placed["all"]) - target) <= 5:
            points = max(
                abs(percent(evaluated[row], evaluated["all"]) - percent(placed[row], placed["all"]))
                for row in placed
            )
            yield points > 10, len(described) - placed["all"]


def judge(report):
    """The same for a report, which has to show an allowed share."""
    rows = [re.findall(r"(\d+)%", line) for line in report.splitlines() if line.count("%") == 3]
    points = [abs(int(share) - int(target)) for _, share, target in rows]
    assert points[0] <= 5
    return max(points[1:]) > 10, report.count("would join the two sides")


# Each is given just enough for the best division, and for the one that holds out the fewest.
for seed in range(COLLECTIONS):
    rng = random.Random(seed)
    described = draw(rng, 600, 10, visits=rng.choice([18, 30]), skew=seed % 4)
    target = rng.choice([20, 20, 30, 50])
    write(f"small-{seed}", described, target)
    divisions = sorted(divisions_by_site(described, 10, target))
    for best in sorted({divisions[0], min(divisions, key=lambda division: division[1])}):
        found = judge(run("preview", f"small-{seed}", "--untangle", str(best[1])))
        assert found <= best and found[1] <= best[1], (seed, found, best)

described = draw(random.Random(1), 100_000, 100, visits=500, skew=1)
write("large", described, 20)
report = run("build", "large", "out", "--untangle", "100")
is_mix_off, held_count = judge(report)
assert not is_mix_off and held_count <= 100


def linked():
    return [set(os.listdir(f"out/{side}")) for side in ("tuning", "evaluation")]


def ties(names):
    fields = ("room", "wearer", "take")
    return {(field, described[int(name[1:])][field]) for name in names for field in fields}


tuning, evaluation = linked()
held = {f"r{number}" for number in range(len(described))} - tuning - evaluation
assert len(held) == held_count and not ties(tuning) & ties(evaluation)
for side_ties in (ties(tuning), ties(evaluation)):
    assert all(ties([name]) & side_ties for name in held)

run("build", "large", "out")
assert linked() == [tuning, evaluation]
