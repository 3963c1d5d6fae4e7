#!/usr/bin/env python3
"""Runs the built program on each sample headset, and checks the tables that it saves.

Any arguments are the tolerances to try.
"""
import math
import sys
from xml.etree import ElementTree

from model import COLORS, check_entries, forward
from program import printed_usable_radius, run_with_out, saved_entries
from samples import FOLDING, WIDE


def last_rising_pixel(headset, color):
    corner = int(math.hypot(headset["width"], headset["height"]) / 2)
    for radius in range(corner):
        if forward(headset, color, radius + 1) <= forward(headset, color, radius):
            return radius
    return corner


def check_table(headset, color, tolerance, usable_radius):
    entries = saved_entries(color)
    check_entries(headset, color, entries, tolerance)
    last_view, last_panel = entries[-1]
    assert usable_radius <= last_view
    assert abs(last_panel - last_rising_pixel(headset, color)) < 1


def check_run(headset, tolerance):
    usable_radius = printed_usable_radius(run_with_out(headset, tolerance))
    for color in COLORS:
        check_table(headset, color, tolerance, usable_radius)
    assert ElementTree.parse("out/maps.svg").getroot().tag == "{http://www.w3.org/2000/svg}svg"


for sample in (WIDE, FOLDING):
    for tolerance in sys.argv[1:] or ["50", "0.05", "1e-5"]:
        check_run(sample, float(tolerance))
