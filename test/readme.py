#!/usr/bin/env python3
"""Checks that README.md's first plan runs as shown, and that its other reports are real."""
import os
import pathlib
import re
import subprocess

project = pathlib.Path(__file__).parent.parent
readme = (project / "README.md").read_text(encoding="utf-8")


def blocks(language):
    return re.findall(rf"^```{language}\n(.*?)^```$", readme, re.M | re.S)


def report_of(plan):
    command = [os.environ["PROGRAM"], project / "examples" / plan, "steps"]
    return subprocess.run(command, capture_output=True, text=True).stdout


portal, unsafe, propped, listed = blocks("text")
assert blocks("json")[0] == (project / "examples/portal.json").read_text()
assert blocks("sh")[0].endswith("tmp/main examples/portal.json tmp/steps\n")
assert report_of("portal.json") == portal
assert sorted(os.listdir("steps")) == ["step-000.svg", "step-001.svg"]

assert report_of("annex-unsafe.json").endswith(unsafe)
assert report_of("annex-propped.json").endswith(propped)
assert listed in report_of("annex-listed.json")
