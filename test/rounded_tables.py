#!/usr/bin/env python3
"""Checks that --decimals saves exactly the rounded tables, and refuses just those that break a rule."""
import collections
import decimal
import json
import os
import pathlib
import random
import re
import shutil
import subprocess
from fractions import Fraction

from model import COLORS, HEADSETS, center, corner_radius, first_fold, forward, random_headset, run, saved_rows

decimal.setcontext(decimal.Context(prec=400, rounding=decimal.ROUND_HALF_UP))


def round_text(text, decimals):
    return format(decimal.Decimal(float(text)).quantize(decimal.Decimal(10) ** -decimals), "f")


def read_back(number):
    """Returns the shortest decimal that's the same float, so 2100.3 is exactly 59.7 from 2160."""
    return Fraction(repr(float(number)))


def broken_rules(headset, color, entries, tolerance, rim, fold):
    """Yields the words for each rule that a color's entries break. They're exact fractions."""
    x, y = map(read_back, center(headset))
    edge = min(x, y, headset["width"] - x, headset["height"] - y)
    if entries[-1][0] < rim:
        yield "would end inside the usable radius"
    for (view, panel), (next_view, next_panel) in zip(entries, entries[1:]):
        if view == next_view or panel == next_panel:
            yield "wouldn't be strictly increasing"
        if worst_error(headset, color, *map(float, (view, panel, next_view, next_panel))) > tolerance:
            yield "would be out of tolerance"
        if view < rim <= next_view:
            lit = panel + (next_panel - panel) * (rim - view) / (next_view - view)
            if lit > edge:
                yield "would light the usable radius off the panel"
            if fold is not None and lit > fold:
                yield "would light the usable radius past its fold"


def worst_error(headset, color, view, panel, next_view, next_panel):
    return max(
        abs(forward(headset, color, panel + (next_panel - panel) * share) - view - (next_view - view) * share)
        for share in (step / 64 for step in range(65))
    )


def check_runs(headset, tolerance, all_decimals):
    """Yields how each run ended."""
    summary = run(headset, tolerance)
    rim = read_back(re.match(r"Usable viewing radius: (\S+) px", summary)[1])
    folds = {color: first_fold(headset, color) for color in COLORS}
    for decimals in all_decimals:
        rows = [
            (row["color"], round_text(row["view_radius"], decimals), round_text(row["panel_radius"], decimals))
            for row in saved_rows("tables.csv")
        ]
        refusals = {}
        for color in COLORS:
            entries = [(read_back(view), read_back(panel)) for name, view, panel in rows if name == color]
            for rule in broken_rules(headset, color, entries, tolerance, rim, folds[color]):
                refusals[f"lenswarp: --decimals {decimals} is too few: the {color} table {rule}\n"] = rule

        options = ["--tolerance", str(tolerance), "--out", "rounded", "--decimals", str(decimals)]
        ran = subprocess.run([os.environ["PROGRAM"], "headset.json", *options], capture_output=True, encoding="utf-8")
        context = (headset, options, ran.stderr, refusals)
        if refusals:
            assert (ran.returncode, ran.stdout) == (1, "") and ran.stderr in refusals, context
            assert not os.path.exists("rounded"), context
            yield refusals[ran.stderr]
        else:
            assert (ran.returncode, ran.stdout) == (0, summary), context
            expected = {path.name: path.read_text("utf-8") for path in pathlib.Path("out").iterdir()}
            expected["tables.csv"] = "color,view_radius,panel_radius\n" + "".join(",".join(row) + "\n" for row in rows)
            assert {path.name: path.read_text("utf-8") for path in pathlib.Path("rounded").iterdir()} == expected, context
            shutil.rmtree("rounded")
            yield "saved"


endings = collections.Counter()
wide, folding = (json.loads((HEADSETS / name).read_text()) for name in ("wide.json", "folding.json"))
for sample in (wide, folding):
    for tolerance in (5, 0.05):
        endings.update(check_runs(sample, tolerance, range(10)))

# Without --decimals, these view radii have an exponent.
for scale in (1e-10, 1e25, 1e300):
    scaled = wide | {color: wide[color] | {"scale": scale} for color in COLORS}
    endings.update(check_runs(scaled, 100 * scale, (0, 9)))

# A fold this near the center has a margin of less than half a pixel.
for fold in (9.6, 10.6):
    near_fold = wide | {"blue": {"scale": 1, "k1": -((wide["focal_length"] / fold) ** 2) / 3}}
    endings.update(check_runs(near_fold, 5, (0, 1)))

# These tables just meet an edge: at an entry with one decimal, and between two with none.
for field in ("center_x", "center_y"):
    for position in (59.7, 2100.3):
        near_edge = wide | {field: position} | {color: {"scale": 1, "k1": 0.2} for color in COLORS}
        endings.update(check_runs(near_edge, 50, (0, 1)))

rng = random.Random(1)
for is_centered in [True, False] * 30:
    headset = random_headset(rng, is_centered)
    tolerance = corner_radius(headset) * 10 ** rng.uniform(-4.5, -1)
    endings.update(check_runs(headset, tolerance, (0, 1, 2, rng.randint(3, 9))))

# Tables were saved, and were refused by each of the five rules.
assert len(endings) == 6 and endings["saved"] >= 150, endings
