#!/usr/bin/env python3
"""Packs a long show for the largest figure, and checks the files that the built program writes.

The report has to list exactly the misses that the decoded positions give, and --park has to
bring the figure home without changing them.
Usage: long_show.py [TICKS [BYTES_PER_TICK]], with the program's path in PROGRAM.
"""
import json
import os
import random
import subprocess
import sys

TICKS = int(sys.argv[1]) if len(sys.argv) > 1 else 6000
BUDGET = int(sys.argv[2]) if len(sys.argv) > 2 else 120
PROGRAM = os.environ["PROGRAM"]
LOW, HIGH = 100, 40000

# There's a joint at every address. Half are in groups of 2, 10 or 50.
groups = [f"pair{n // 2}" for n in range(40)] + [f"limb{n // 10}" for n in range(30)]
groups += ["tail"] * 50 + [None] * 120
joints = [
    dict(name=f"j{n}", address=n, min=LOW, max=HIGH, home=LOW, tolerance=n % 7, group=group)
    for n, group in enumerate(groups)
]
names = [joint["name"] for joint in joints]
with open("figure.json", "w") as out:
    json.dump(dict(bytes_per_tick=BUDGET, joints=joints), out)

# A few joints move on each tick, and now and then they all do.
rng = random.Random(1)
targets, row = [], [LOW] * len(joints)
for tick in range(TICKS):
    row = list(row)
    count = len(joints) if rng.random() < 0.03 else rng.randrange(40)
    for index in rng.sample(range(len(joints)), count):
        row[index] = rng.randrange(LOW - 20, HIGH + 20)
    targets.append(row)
with open("targets.csv", "w") as out:
    print("tick", *names, sep=",", file=out)
    for tick, row in enumerate(targets):
        print(tick, *row, sep=",", file=out)


def run(*arguments, exit_code):
    done = subprocess.run([PROGRAM, *arguments], capture_output=True, text=True)
    assert done.returncode == exit_code, (done.returncode, done.stderr)
    return done.stdout.splitlines()


report = run("pack", "figure.json", "targets.csv", "--out", "frames.txt", exit_code=1)
decoded = run("decode", "figure.json", "frames.txt", exit_code=0)

with open("frames.txt") as frames:
    sizes = [len(bytes.fromhex(line.split("#")[0].split(":")[1])) for line in frames]
assert len(sizes) == TICKS and max(sizes) <= BUDGET
assert report[1].startswith(f"Bytes:  {sum(sizes)},")
assert decoded[0].split(",") == ["tick", *names] and len(decoded) == TICKS + 1

misses, before = [], [LOW] * len(joints)
for tick, (line, row) in enumerate(zip(decoded[1:], targets)):
    pose = [int(cell) for cell in line.split(",")[1:]]
    units = [group or name for group, name in zip(groups, names)]
    moved = {unit for unit, now, then in zip(units, pose, before) if now != then}
    for joint, unit, position, target in zip(joints, units, pose, row):
        assert LOW <= position <= HIGH
        assert unit not in moved or position == min(max(target, LOW), HIGH), (tick, joint)
        if abs(position - target) > joint["tolerance"]:
            misses.append(f"{tick} {joint['name']} {target} {position} {position - target:+}")
    before = pose

rows = report[report.index(f"Missed tolerances: {len(misses)}") + 2:]
assert [" ".join(row.split()[:5]) for row in rows] == misses

parked_report = run("pack", "figure.json", "targets.csv", "--out", "parked.txt", "--park", exit_code=1)
parked = run("decode", "figure.json", "parked.txt", exit_code=0)
with open("frames.txt") as frames, open("parked.txt") as parked_frames:
    assert parked_frames.read().startswith(frames.read())
assert parked_report[0] == f"Ticks:  {len(parked) - 1}" and parked_report[3:] == report[3:]

for line in parked[TICKS + 1:]:
    assert before != [LOW] * len(joints)
    pose = [int(cell) for cell in line.split(",")[1:]]
    moved = {unit for unit, now, then in zip(units, pose, before) if now != then}
    assert all(position == LOW for unit, position in zip(units, pose) if unit in moved), line
    before = pose
assert before == [LOW] * len(joints)

print(*report[:3], f"{len(misses)} misses", sep="\n")
