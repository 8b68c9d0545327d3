#!/usr/bin/env python3
"""Runs the built program on a large frame, and checks each saved picture against the report."""
import os
import re
import sys
import xml.etree.ElementTree as xml

from plans import joint, member, run_plan

SVG = "{http://www.w3.org/2000/svg}"
CAPACITY = (5000, 900, 900)
side, step_count = map(int, sys.argv[1:]) if sys.argv[1:] else (40, 60)

grid = [(x, y) for y in range(side) for x in range(side)]
beams = [member(f"b{x},{y}", f"{x},{y}", f"{x - 1},{y}", 2, CAPACITY) for x, y in grid if x and y]
columns = [member(f"c<{x}&{y}", f"{x},{y}", f"{x},{y - 1}", 3 + x % 4, CAPACITY)
           for x, y in grid if y]
members = beams + columns
order = [beam["name"] for beam in beams[::-1][:step_count]]
result = run_plan("grid", {
    "joints": [joint(f"{x},{y}", (6 * x, 4 * y)) for x, y in grid],
    "members": members,
    "loads": [{"member": m["name"], "axial": -100, "shear": 7, "moment": 11} for m in members],
    "order": order,
})
assert result.returncode == 0, result.stderr[:200]

steps = result.stdout.split("\n== Step ")[1:]
pictures = sorted(os.listdir("steps"))
assert len(steps) == len(pictures) == step_count + 1

for step, (text, picture) in enumerate(zip(steps, pictures)):
    rows = [line.split() for line in re.split(r"\nmember .*\n", text)[1].splitlines()[:len(members)]]
    assert {row[0] for row in rows if row[4] == "removed"} == set(order[:step])

    # The frame as a whole still carries what it began with, to the table's three places.
    for column, each in ((1, 100), (2, 7), (3, 11)):
        total = sum(float(row[column]) for row in rows)
        assert abs(total - each * len(members)) <= 0.0005 * len(members), (step, total)

    lines = xml.parse(f"steps/{picture}").iter(SVG + "line")
    tooltips = [line.findtext(SVG + "title") for line in lines]
    assert sorted(tooltips) == sorted(f"{row[0]}: {row[4]}" for row in rows), step
