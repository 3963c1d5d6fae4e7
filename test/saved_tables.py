#!/usr/bin/env python3
"""Runs the built program, $PROGRAM, on each sample headset, and checks the tables that it saves.

The formula in model.py shares no code with the program. Any arguments are the tolerances to try.
"""
import json
import math
import os
import re
import subprocess
import sys
from xml.etree import ElementTree

from model import HEADSETS, check_entries, forward


def last_rising_pixel(headset, color):
    corner = int(math.hypot(headset["width"], headset["height"]) / 2)
    for radius in range(corner):
        if forward(headset, color, radius + 1) <= forward(headset, color, radius):
            return radius
    return corner


def check_table(headset, color, tolerance, usable_radius):
    last_view, last_panel = check_entries(headset, color, tolerance)
    assert usable_radius <= last_view
    assert abs(last_panel - last_rising_pixel(headset, color)) < 1


def check_run(path, tolerance):
    command = [os.environ["PROGRAM"], path, "--tolerance", tolerance, "--out", "out"]
    summary = subprocess.check_output(command, encoding="utf-8")
    usable_radius = float(re.match(r"Usable viewing radius: (\S+) px", summary)[1])
    for color in ("red", "green", "blue"):
        check_table(json.loads(path.read_text()), color, float(tolerance), usable_radius)
    assert ElementTree.parse("out/maps.svg").getroot().tag == "{http://www.w3.org/2000/svg}svg"


for name in ("wide.json", "folding.json"):
    for tolerance in sys.argv[1:] or ["50", "0.05", "1e-5"]:
        check_run(HEADSETS / name, tolerance)
