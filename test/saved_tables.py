#!/usr/bin/env python3
"""Runs the built program, $PROGRAM, on each sample headset, and checks the tables that it saves.

The formula here shares no code with the program. Any arguments are the tolerances to try.
"""
import csv
import json
import math
import os
import pathlib
import re
import subprocess
import sys
from xml.etree import ElementTree

HEADSETS = pathlib.Path(__file__).resolve().parent.parent / "headsets"


def forward(headset, color, radius):
    curve = headset[color]
    r = radius / headset["focal_length"]
    return curve["scale"] * radius * (1 + sum(curve.get(f"k{n}", 0) * r ** (2 * n) for n in (1, 2, 3)))


def last_rising_pixel(headset, color):
    corner = int(math.hypot(headset["width"], headset["height"]) / 2)
    for radius in range(corner):
        if forward(headset, color, radius + 1) <= forward(headset, color, radius):
            return radius
    return corner


def check_table(headset, color, tolerance, usable_radius):
    with open("out/tables.csv") as file:
        entries = [
            (float(row["view_radius"]), float(row["panel_radius"]))
            for row in csv.DictReader(file)
            if row["color"] == color
        ]

    assert entries[0] == (0, 0)
    assert usable_radius <= entries[-1][0]
    assert abs(entries[-1][1] - last_rising_pixel(headset, color)) < 1
    for (view, panel), (next_view, next_panel) in zip(entries, entries[1:]):
        assert view < next_view and panel < next_panel, (color, view)
        for share in (0.25, 0.5, 0.75, 1):
            seen = forward(headset, color, panel + (next_panel - panel) * share)
            assert abs(seen - (view + (next_view - view) * share)) <= tolerance, (color, view, share)


def check_run(path, tolerance):
    command = [os.environ["PROGRAM"], path, "--tolerance", tolerance, "--out", "out"]
    summary = subprocess.check_output(command, encoding="utf-8")
    usable_radius = float(re.match(r"Usable viewing radius: (\S+) px", summary)[1])
    for color in ("red", "green", "blue"):
        check_table(json.loads(path.read_text()), color, float(tolerance), usable_radius)
    assert ElementTree.parse("out/maps.svg").getroot().tag == "{http://www.w3.org/2000/svg}svg"


for name in ("wide.json", "folding.json"):
    for tolerance in sys.argv[1:] or ["50", "0.05", "1e-5"]:
        check_run(HEADSETS / name, tolerance)
