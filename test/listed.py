#!/usr/bin/env python3
"""Checks that a list of 1,000 in a frame of 80,000 members takes only seconds."""
import os
import random
import re
import sys

from plans import grid, joint, member, run_plan

COUNT = 80_000
LISTED = int(sys.argv[1]) if sys.argv[1:] else 1000
TIME_LIMIT = 60  # Each run takes a second or two, and a whole step for each name far longer.


def run(shape, ends, listed, more):
    """Takes the `listed` positions out of a frame whose members each carry 10."""
    points = sorted({point for pair in ends for point in pair})
    return run_plan(shape, {
        "joints": [joint("%d,%d" % point, point) for point in points],
        "members": [member(f"m{at}", "%d,%d" % start, "%d,%d" % end, 1 + at % 3, (1e6, 1, 1))
                    for at, (start, end) in enumerate(ends)],
        "loads": [{"member": f"m{at}", "axial": 10} for at in range(COUNT)],
        "order": [[f"m{at}" for at in listed]],
        **more,
    }, TIME_LIMIT)


def check_taken(result, listed):
    assert result.returncode == 0, result.stderr[:200]
    step = result.stdout.split("\n== Step 1 of 1: ")[1]
    assert re.findall(r"^From m(\d+):$", step, re.M) == [str(at) for at in listed]

    # What the members carry and what the ground took is all that there was, to three places.
    rows = [line.split() for line in re.split(r"\nmember .*\n", step)[1].splitlines()[:COUNT]]
    assert [at for at, row in enumerate(rows) if row[4] == "removed"] == sorted(listed)
    total = sum(float(row[1]) for row in rows) + 10 * step.count("\n(ground)")
    assert abs(total - 10 * COUNT) <= 0.0005 * 6 * LISTED, total

    with open("steps/step-001.svg") as file:
        picture = file.read()
    assert f">Step 1 of 1: remove {LISTED} members<" in picture
    assert len(re.findall(r'stroke="#1c2430"><title>m\d+: removed<', picture)) == LISTED


feet = {"supports": [f"{x},0" for x in range(200)]}
beams = random.Random(1).sample(range(0, COUNT, 2), LISTED)
check_taken(run("grid", grid(COUNT), beams, {}), beams)
check_taken(run("grid on supports", grid(COUNT), beams, feet), beams)

# Only the lowest of a chain's top links has a neighbor that stays, and none ends at a support.
chain = [((0, at), (0, at + 1)) for at in range(COUNT)]
top = list(reversed(range(COUNT - LISTED, COUNT)))
lines = "".join(f"No standing neighbor can take m{at}'s axial load of 10.000.\n" for at in top[:-1])
for shape, more in (("chain", {}), ("chain on a support", {"supports": ["0,0"]})):
    result = run(shape, chain, top, more)
    assert result.returncode == 1 and result.stdout.endswith(f"m{top[-1]}\n\n{lines}")
    assert os.listdir("steps") == ["step-000.svg"]

# With every joint a support, the ground takes those loads.
everywhere = {"supports": [f"0,{at}" for at in range(COUNT + 1)]}
check_taken(run("chain on the ground", chain, top, everywhere), top)
