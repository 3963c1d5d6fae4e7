#!/usr/bin/env python3
"""Checks that --decimals saves exactly the rounded tables, and refuses just those that break a rule."""
import collections
import decimal
import os
import random
import shutil
from fractions import Fraction

from model import COLORS, center, corner_radius, first_fold, forward
from program import contents, printed, printed_usable_radius, refusal, run, run_with_out, saved_rows, write_headset
from samples import FOLDING, WIDE, random_headset

decimal.setcontext(decimal.Context(prec=400, rounding=decimal.ROUND_HALF_UP))


def round_text(text, decimals):
    return format(decimal.Decimal(float(text)).quantize(decimal.Decimal(10) ** -decimals), "f")


def read_back(number):
    """Returns the shortest decimal that's the same float, so 2100.3 is exactly 59.7 from 2160."""
    return Fraction(repr(float(number)))


def broken_rules(headset, color, entries, tolerance, rim, fold):
    """Yields the words for each rule that a color's entries break. They're exact fractions."""
    x, y = map(read_back, center(headset))
    edge = min(x, y, headset["width"] - x, headset["height"] - y)
    if entries[-1][0] < rim:
        yield "would end inside the usable radius"
    for (view, panel), (next_view, next_panel) in zip(entries, entries[1:]):
        if view == next_view or panel == next_panel:
            yield "wouldn't be strictly increasing"
        if worst_error(headset, color, *map(float, (view, panel, next_view, next_panel))) > tolerance:
            yield "would be out of tolerance"
        if view < rim <= next_view:
            lit = panel + (next_panel - panel) * (rim - view) / (next_view - view)
            if lit > edge:
                yield "would light the usable radius off the panel"
            if fold is not None and lit > fold:
                yield "would light the usable radius past its fold"


def worst_error(headset, color, view, panel, next_view, next_panel):
    return max(
        abs(forward(headset, color, panel + (next_panel - panel) * share) - view - (next_view - view) * share)
        for share in (step / 64 for step in range(65))
    )


def check_runs(headset, tolerance, all_decimals):
    """Yields how each run ended."""
    summary = run_with_out(headset, tolerance)
    rim = read_back(printed_usable_radius(summary))
    folds = {color: first_fold(headset, color) for color in COLORS}
    for decimals in all_decimals:
        rows = [
            (row["color"], round_text(row["view_radius"], decimals), round_text(row["panel_radius"], decimals))
            for row in saved_rows("tables.csv")
        ]
        refusals = {}
        for color in COLORS:
            entries = [(read_back(view), read_back(panel)) for name, view, panel in rows if name == color]
            for rule in broken_rules(headset, color, entries, tolerance, rim, folds[color]):
                refusals[refusal(1, f"--decimals {decimals} is too few: the {color} table {rule}")] = rule

        result = run(write_headset(headset), "--tolerance", tolerance, "--out", "rounded", "--decimals", decimals)
        context = (headset, tolerance, decimals, result, refusals)
        if refusals:
            assert result in refusals and not os.path.exists("rounded"), context
            yield refusals[result]
        else:
            assert result == printed(summary), context
            tables = "color,view_radius,panel_radius\n" + "".join(",".join(row) + "\n" for row in rows)
            assert contents("rounded") == contents("out") | {"tables.csv": tables.encode()}, context
            shutil.rmtree("rounded")
            yield "saved"


endings = collections.Counter()
for sample in (WIDE, FOLDING):
    for tolerance in (5, 0.05):
        endings.update(check_runs(sample, tolerance, range(10)))

# Without --decimals, these view radii have an exponent.
for scale in (1e-10, 1e25, 1e300):
    scaled = WIDE | {color: WIDE[color] | {"scale": scale} for color in COLORS}
    endings.update(check_runs(scaled, 100 * scale, (0, 9)))

# A fold this near the center has a margin of less than half a pixel.
for fold in (9.6, 10.6):
    near_fold = WIDE | {"blue": {"scale": 1, "k1": -((WIDE["focal_length"] / fold) ** 2) / 3}}
    endings.update(check_runs(near_fold, 5, (0, 1)))

# These tables just meet an edge: at an entry with one decimal, and between two with none.
for field in ("center_x", "center_y"):
    for position in (59.7, 2100.3):
        near_edge = WIDE | {field: position} | {color: {"scale": 1, "k1": 0.2} for color in COLORS}
        endings.update(check_runs(near_edge, 50, (0, 1)))

rng = random.Random(1)
for is_centered in [True, False] * 30:
    headset = random_headset(rng, is_centered)
    tolerance = corner_radius(headset) * 10 ** rng.uniform(-4.5, -1)
    endings.update(check_runs(headset, tolerance, (0, 1, 2, rng.randint(3, 9))))

# Tables were saved, and were refused by each of the five rules.
assert len(endings) == 6 and endings["saved"] >= 150, endings
