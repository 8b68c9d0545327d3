#!/usr/bin/env python3
"""Checks that frames of 80,000 members are read and drawn in seconds, in hard shapes."""
import re

from plans import grid, joint, member, run_plan

COUNT = 80_000
TIME_LIMIT = 20  # Each takes a few seconds at most, and comparing every pair takes far longer.


def crossing():
    """Long members that cross one another, around small ones that they all miss."""
    long = [((0, 1e6 + 6000 * a), (1e6 + 6000 * b, 0)) for a in range(200) for b in range(200)]
    return long + grid(COUNT // 2, 1)


def alongside():
    """Copies of one diagonal, with a row of small members just outside its reach."""
    gap = 2e3 * 1.0001
    row = [((x, x + gap), (x + 10, x + 10 + gap)) for x in range(0, 25 * COUNT // 2, 25)]
    return [((0, 0), (1e6, 1e6))] * (COUNT // 2) + row


shapes = {
    "grid": grid(COUNT, 4),
    "column": [((0, at), (0, at + 1)) for at in range(COUNT)],
    "slopes": [((2100 * at, 0), (2100 * at + 1e6, 1e6)) for at in range(COUNT)],
    "scales": grid(COUNT - 1, 1e-6) + [((1e29, 0), (1e30, 1e30))],
    "crossing": crossing(),
    "alongside": alongside(),
}


def run(shape, bars):
    """Returns the result, and the name of the joint at each point."""
    points = dict.fromkeys(end for bar in bars for end in bar)
    names = {point: f"j{at}" for at, point in enumerate(points)}
    plan = {
        "joints": [joint(name, point) for point, name in names.items()],
        "members": [member(f"m{at}", names[start], names[end])
                    for at, (start, end) in enumerate(bars)],
        "loads": [],
        "order": [],
    }
    return run_plan(shape, plan, TIME_LIMIT), names


for shape, bars in shapes.items():
    # The only loose joint is on the last member, so the whole frame has to be searched.
    result, names = run(shape, bars + [((-9e7, -1), (-9e7, -2)), ((-8e7, -2), (-1e8, -2))])
    expected = f'member "m{len(bars) + 1}": joint "{names[-9e7, -1]}" lies on it'
    assert result.returncode == 2 and expected in result.stderr, (shape, result.stderr)

    # However the joints crowd, each is named once, beside it or in its tooltip.
    result, names = run(f"{shape}, drawn", bars)
    assert result.returncode == 0, (shape, result.stderr)
    with open("steps/step-000.svg") as file:
        assert re.findall(r">(j\d+)<", file.read()) == list(names.values()), shape
