#!/usr/bin/env python3
"""Checks that each step of a frame of 80,000 members on a support takes only seconds."""
import math
import random

from plans import joint, member, run_plan

COUNT = 80_000
TIME_LIMIT = 60  # Each run takes a few seconds, and a pass for each link would take far longer.


def bar(name, start, end):
    return member(name, f"j{start}", f"j{end}", capacity=(100, 1, 1))


def run(shape, points, members, props, order):
    return run_plan(shape, {
        "joints": [joint(f"j{at}", point) for at, point in enumerate(points)],
        "supports": ["j0"],
        "members": members,
        "props": props,
        "loads": [{"member": link["name"], "axial": 10} for link in members],
        "order": order,
    }, TIME_LIMIT)


# A prop stands in for the chain's lowest link, and taking it out would leave the rest in the air.
column = [(0, at) for at in range(COUNT + 1)]
chain = [bar(f"m{at}", at, at + 1) for at in range(COUNT)]
listings = {"upward": chain, "downward": chain[::-1], "mixed": random.Random(1).sample(chain, COUNT)}
for shape, members in listings.items():
    result = run(shape, column, members, [bar("P", 0, 1)], [{"install": "P"}, "m0", "P"])
    names = [link["name"] for link in members if link["name"] != "m0"]
    lines = "".join(f"{name} would have no path to the ground.\n" for name in names)
    assert result.returncode == 1, (shape, result.stderr[:200])
    assert result.stdout.endswith(f"== HALTED before step 3 of 3: remove P\n\n{lines}"), shape
    assert result.stderr == ("stress-frames: halted before step 3: removing P would leave "
                             f"{', '.join(names)} with no path to the ground\n"), shape

# Half of the frame is props, and the order installs them all, starting with one in the air.
props = chain[COUNT // 2:]
order = [{"install": prop["name"]} for prop in props[::-1]] + [prop["name"] for prop in props]
result = run("props", column, chain[:COUNT // 2], props, order)
assert result.returncode == 1 and result.stdout.endswith(f"bear on at joint j{COUNT}.\n")

# Every member meets every other, at the support.
turns = [2 * math.pi * at / 400 for at in range(400)]
spokes = [bar(f"m{at}", 0, 1 + at % 400) for at in range(COUNT)]
result = run("star", [(0, 0)] + [(math.cos(turn), math.sin(turn)) for turn in turns], spokes, [], ["m0"])
assert result.returncode == 0 and result.stdout.endswith("a path to the ground at every step.\n")
