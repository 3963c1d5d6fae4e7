#!/usr/bin/env python3
"""Runs the built program on random curves whose slope grazes zero, where rounding could hide a fold."""
import collections
import random

from model import COLORS, check_entries, corner_radius, first_fold
from program import run_with_out, saved_entries


def grazing_curve(rng, focal_length):
    """The slope is close to (1 - a r²)² (1 - b r²), so it has a double or a triple root."""
    a = (focal_length / rng.uniform(50, 1450)) ** 2
    b = a * rng.choice([0, 1, rng.uniform(-3, 0), rng.uniform(-3, 1)])
    nudge = 1 + rng.uniform(-1, 1) * rng.choice([2e-16, 2e-16, 1e-14, 1e-11])
    k1, k2, k3 = -(2 * a + b) / 3, (a * a + 2 * a * b) / 5, -a * a * b / 7
    return {"scale": 1, "k1": k1 * nudge, "k2": k2, "k3": k3}


def weakened(headset, color):
    """Returns the headset with this color's coefficients lowered in their 14th digit."""
    curve = headset[color]
    lowered = {k: curve[k] - abs(curve[k]) * 1e-14 for k in ("k1", "k2", "k3")}
    return {**headset, color: {**curve, **lowered}}


rng = random.Random(1)
kinds = collections.Counter()
for _ in range(60):
    headset = {"width": 2400, "height": 1800, "focal_length": rng.uniform(500, 2000)}
    headset |= {color: grazing_curve(rng, headset["focal_length"]) for color in COLORS}

    # Only where each table ends matters here, so the tolerance is one that any curve can meet.
    tolerance = 1e12
    run_with_out(headset, tolerance)
    for color in COLORS:
        entries = saved_entries(color)
        check_entries(headset, color, entries, tolerance)
        _, end = entries[-1]
        fold, corner = first_fold(headset, color), corner_radius(headset)
        assert end <= (fold or corner), ("it goes past a fold", color, headset)

        earliest = first_fold(weakened(headset, color), color) or corner
        assert end >= earliest - 1e-8, ("it ends where the curve still rises", color, headset)
        kinds[fold is None, end == corner] += 1

# Some curves folded, and some rose all the way to the corner.
assert kinds[False, False] >= 10 and kinds[True, True] >= 10, kinds
