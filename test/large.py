#!/usr/bin/env python3
# Plans a year on a long river with the built program, and checks the accounts that it prints.
import json
import math
import os
import random
import subprocess

DAYS, RUNS, REACHES, GEARS, PRIORITIES = 365, 12, 20, 4, 40
rng = random.Random(1)


def make_run(index):
    is_weak = index == 0
    height = 6 if is_weak else rng.randint(200, 3000)
    peak = rng.randint(100, 260)
    expected = [round(height * math.exp(-(((day - peak) / 80) ** 2))) for day in range(DAYS)]
    cautious = [fish * 4 // 5 for fish in expected]
    goal = int(sum(cautious) * (0.65 if is_weak else 0.4))
    return {"name": f"run{index}", "goal": goal, "first_day": "2027-01-01",
            "expected": expected, "cautious": cautious}


def make_priority(index):
    run = rng.choice(runs[1:])
    return {"name": f"priority{index}", "reach": f"reach{rng.randrange(REACHES)}",
            "gear": f"gear{rng.randrange(GEARS)}", "run": run["name"],
            "wanted": sum(run["cautious"]) // 50, "from": "2027-01-01", "to": "2028-12-31"}


runs = [make_run(index) for index in range(RUNS)]
season = {
    "reaches": [{"name": f"reach{i}", "travel_days": 2, "loss": 0.01} for i in range(REACHES)],
    "runs": runs,
    "gear": [{"name": f"gear{i}", "catch_rates": {r["name"]: rng.randint(1, 30) / 100 for r in runs}}
             for i in range(GEARS)],
    "priorities": [make_priority(index) for index in range(PRIORITIES)],
}

plan = subprocess.run([os.environ["PROGRAM"], "-"], input=json.dumps(season), text=True,
                      stdout=subprocess.PIPE, check=True, timeout=60).stdout
rows = plan.split("\nRUNS\n")[1].split("\n\n")[0].splitlines()[1:]
assert len(rows) == 2 * RUNS
for row in rows:
    name, forecast, *counts = row.replace(",", "").split()
    arriving, caught, lost, spawning, goal = map(int, counts)
    run = next(run for run in runs if run["name"] == name)
    assert arriving == sum(run[forecast]) == caught + lost + spawning, row
    assert spawning >= goal == run["goal"] and caught > 0, row
