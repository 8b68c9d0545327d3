"""Writes, runs and times the large plans of the scripts beside it."""
import json
import os
import subprocess
import time


def joint(name, point):
    return {"name": name, "x": point[0], "y": point[1]}


def member(name, start, end, stiffness=1, capacity=(1, 1, 1)):
    """A member or a prop, whose capacities are for axial force, shear and moment."""
    return {"name": name, "from": start, "to": end, "stiffness": stiffness,
            "capacity": dict(zip(("axial", "shear", "moment"), capacity))}


def grid(count, size=1):
    """The ends of `count` members, which are beams and columns in turn, 200 floors high."""
    cells = [divmod(at, 200) for at in range(count // 2)]
    return [((size * x, size * y), (size * (x + dx), size * (y + dy)))
            for x, y in cells for dx, dy in ((1, 0), (0, 1))]


def run_plan(label, plan, time_limit=None):
    """Runs the built program, which saves its pictures in steps/, and prints how long it took."""
    with open("plan.json", "w") as file:
        file.write(json.dumps(plan))

    started = time.monotonic()
    result = subprocess.run([os.environ["PROGRAM"], "plan.json", "steps"], capture_output=True,
                            text=True, timeout=time_limit)
    print(f"{label}: {time.monotonic() - started:.1f} s")
    return result
