#!/usr/bin/env python3
"""Runs the built program on a large frame, and checks each saved picture against the report."""
import json
import os
import re
import subprocess
import sys
import xml.etree.ElementTree as xml

SVG = "{http://www.w3.org/2000/svg}"
side, step_count = map(int, sys.argv[1:]) if sys.argv[1:] else (40, 60)


def member(name, start, end, stiffness):
    capacity = {"axial": 5000, "shear": 900, "moment": 900}
    return {"name": name, "from": start, "to": end, "stiffness": stiffness, "capacity": capacity}


grid = [(x, y) for y in range(side) for x in range(side)]
beams = [member(f"b{x},{y}", f"{x},{y}", f"{x - 1},{y}", 2) for x, y in grid if x and y]
columns = [member(f"c<{x}&{y}", f"{x},{y}", f"{x},{y - 1}", 3 + x % 4) for x, y in grid if y]
members = beams + columns
order = [beam["name"] for beam in beams[::-1][:step_count]]
with open("plan.json", "w") as file:
    json.dump({
        "joints": [{"name": f"{x},{y}", "x": 6 * x, "y": 4 * y} for x, y in grid],
        "members": members,
        "loads": [{"member": m["name"], "axial": -100, "shear": 7, "moment": 11} for m in members],
        "order": order,
    }, file)

report = subprocess.check_output([os.environ["PROGRAM"], "plan.json", "steps"], text=True)
steps = report.split("\n== Step ")[1:]
pictures = sorted(os.listdir("steps"))
assert len(steps) == len(pictures) == step_count + 1

for step, (text, picture) in enumerate(zip(steps, pictures)):
    rows = [line.split() for line in re.split(r"\nmember .*\n", text)[1].splitlines()[:len(members)]]
    assert {row[0] for row in rows if row[4] == "removed"} == set(order[:step])

    # The frame as a whole still carries what it began with, to the table's three places.
    for column, each in ((1, 100), (2, 7), (3, 11)):
        total = sum(float(row[column]) for row in rows)
        assert abs(total - each * len(members)) <= 0.0005 * len(members), (step, total)

    lines = xml.parse(f"steps/{picture}").iter(SVG + "line")
    tooltips = [line.findtext(SVG + "title") for line in lines]
    assert sorted(tooltips) == sorted(f"{row[0]}: {row[4]}" for row in rows), step
