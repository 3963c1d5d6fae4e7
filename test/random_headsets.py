#!/usr/bin/env python3
"""Runs the built program on random headsets, and checks their folds, tables and usable radii."""
import collections
import math
import random
import re

from model import COLORS, check_entries, corner_radius, first_fold, usable_limit
from program import run_with_out, saved_entries
from samples import random_headset


def is_rounded_down(text, radius):
    return radius - 0.1 - 1e-6 < float(text) <= radius + 1e-6


def check_run(headset, tolerance):
    """Returns the words for what stops the usable radius."""
    summary = run_with_out(headset, tolerance)
    folds = {color: first_fold(headset, color) for color in COLORS}
    for color, fold in folds.items():
        entries = saved_entries(color)
        check_entries(headset, color, entries, tolerance)
        last_view, last_panel = entries[-1]
        assert math.isclose(last_panel, fold or corner_radius(headset), rel_tol=1e-9), color

        row = re.search(rf"^{color} +\d+ +(\S+) px +(?:none|at panel radius (\S+) px)$", summary, re.M)
        assert is_rounded_down(row[1], last_view), color
        assert row[2] is None if fold is None else is_rounded_down(row[2], fold), color

    radius, reason = usable_limit(headset, folds)
    printed = re.match(r"Usable viewing radius: (\S+) px \(.*\), (.*)\.", summary)
    assert is_rounded_down(printed[1], radius) and printed[2] == reason, (radius, reason)
    return reason


rng = random.Random(1)
kinds = collections.Counter()
for is_centered in [True] * 120 + [False] * 60:
    headset = random_headset(rng, is_centered)
    tolerance = corner_radius(headset) * 10 ** rng.uniform(-4.5, 0)
    try:
        reason = check_run(headset, tolerance)
    except Exception:
        print(f"with a tolerance of {tolerance} on {headset}")
        raise
    kinds[headset["width"] < headset["height"], "fold" in reason] += 1

# Both wide and tall panels were stopped by both kinds of obstacle.
assert len(kinds) == 4 and min(kinds.values()) >= 5, kinds
