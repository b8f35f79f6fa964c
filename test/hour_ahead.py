#!/usr/bin/env python3
"""Packs an hour's show for 240 joints with --aim-ahead, by the built program in PROGRAM.

Some targets hold still throughout, and some jitter within tolerance, in groups that keep moving.
Looking through the rest of the show for each of their aims would take hours.
"""
import collections
import json
import os
import subprocess

TICKS, PERIOD = 180_000, 200
PROGRAM = os.environ["PROGRAM"]

# Of each six joints, one sweeps, one jitters in a group with it, and four hold still off their homes.
joints = [
    dict(name=f"j{n}", address=n, min=0, max=1000, home=50, tolerance=10,
         group=f"pair{n // 6}" if n % 6 < 2 else None)
    for n in range(240)
]
with open("figure.json", "w") as out:
    json.dump(dict(bytes_per_tick=300, joints=joints), out)


def target(n, tick):
    return [50 + 3 * min(tick, PERIOD - tick), 41 + (7 * tick + n) % 19, 52, 53, 54, 55][n % 6]


rows = [",".join(str(target(n, tick)) for n in range(240)) for tick in range(PERIOD)]
with open("targets.csv", "w") as out:
    print("tick", *(joint["name"] for joint in joints), sep=",", file=out)
    for tick in range(TICKS):
        print(tick, rows[tick % PERIOD], sep=",", file=out)

# It exits with 0 only if nothing was missed.
pack = [PROGRAM, "pack", "figure.json", "targets.csv", "--out", "frames.txt", "--aim-ahead"]
subprocess.run(pack, check=True, timeout=120)

# Every joint rests on the last tick, which has room for all that haven't settled yet.
with open("positions.csv", "w") as out:
    subprocess.run([PROGRAM, "decode", "figure.json", "frames.txt"], check=True, stdout=out)
with open("positions.csv") as positions:
    [last] = collections.deque(positions, maxlen=1)
assert last == f"{TICKS - 1},{rows[-1]}\n"
