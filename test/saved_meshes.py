#!/usr/bin/env python3
"""Runs the built program with --mesh, and checks the saved file against each of the mesh's rules.

With a tolerance as its argument, it checks just the wide sample, with room for a million vertices.
"""
import json
import math
import pathlib
import random
import sys
from fractions import Fraction

from model import COLORS, center, corner_radius, first_fold, magnification, usable_limit
from program import run_ok, write_headset
from samples import FOLDING, WIDE, random_headset

PROBES = [(i / 6, j / 6, (6 - i - j) / 6) for i in range(7) for j in range(7 - i)]


def turn(a, b, c):
    return (b[0] - a[0]) * (c[1] - a[1]) - (b[1] - a[1]) * (c[0] - a[0])


def check_cover(view, triangles, radius, tolerance):
    """Unflipped triangles whose rim goes around once cover all that's inside it, and only once."""
    sides = {side for a, b, c in triangles for side in ((a, b), (b, c), (c, a))}
    assert len(sides) == 3 * len(triangles)
    assert {start for start, _ in sides} == set(range(len(view)))
    assert max(math.hypot(*point) for point in view) <= radius * (1 + 1e-9)

    rim = [(view[start], view[end]) for start, end in sides if (end, start) not in sides]
    for a, b in rim:
        distance = turn(a, b, (0, 0)) / math.dist(a, b)
        assert distance > 0 and distance >= radius - tolerance
    angles = [math.atan2(turn((0, 0), a, b), a[0] * b[0] + a[1] * b[1]) for a, b in rim]
    assert math.isclose(math.fsum(angles), math.tau)


def check_color(headset, color, view, lit, triangles, tolerance):
    center_x, center_y = center(headset)
    assert lit[0] == (center_x, center_y)
    assert all(0 <= x <= headset["width"] and 0 <= y <= headset["height"] for x, y in lit)

    def between(corners, weights):
        return [sum(w * corner[axis] for w, corner in zip(weights, corners)) for axis in (0, 1)]

    for triangle in triangles:
        offsets = [(lit[number][0] - center_x, lit[number][1] - center_y) for number in triangle]
        targets = [view[number] for number in triangle]
        for weights in PROBES:
            x, y = between(offsets, weights)
            factor = magnification(headset, color, math.hypot(x, y))
            error = math.dist((x * factor, y * factor), between(targets, weights))
            assert error <= tolerance, (color, triangle, weights)


def save_mesh(headset, tolerance, limit):
    run_ok(write_headset(headset), "--tolerance", tolerance, "--mesh", "mesh.json", "--max-vertices", limit)
    return pathlib.Path("mesh.json").read_text()


def check_mesh(text, headset, tolerance, limit, probed=300):
    """Every triangle is checked for flips, and `probed` of them exactly and for their errors."""
    mesh = json.loads(text)
    assert list(mesh) == ["vertices", "triangles"]
    vertices, triangles = mesh["vertices"], mesh["triangles"]
    assert len(vertices) <= limit and all(len(vertex) == 8 for vertex in vertices)
    view, *lit = layers = [[(float(v[at]), float(v[at + 1])) for v in vertices] for at in (0, 2, 4, 6)]
    assert view[0] == (0, 0)

    sample = random.Random(1).sample(triangles, min(probed, len(triangles)))
    for layer in layers:
        assert all(turn(layer[a], layer[b], layer[c]) > 0 for a, b, c in triangles)
        for triangle in sample:
            assert turn(*([Fraction(n) for n in layer[number]] for number in triangle)) > 0

    folds = {color: first_fold(headset, color) for color in COLORS}
    check_cover(view, triangles, usable_limit(headset, folds)[0], tolerance)
    for color, points in zip(COLORS, lit):
        check_color(headset, color, view, points, sample, tolerance)
        if folds[color] is not None:
            assert max(math.dist(point, center(headset)) for point in points) < folds[color]


def check_samples():
    for headset in (WIDE, FOLDING):
        for tolerance, limit, probed in ((0.05, 65536, 2000), (0.5, 8192, 16384), (5000, 4, 3)):
            text = save_mesh(headset, tolerance, limit)
            check_mesh(text, headset, tolerance, limit, probed)
            assert save_mesh(headset, tolerance, 1000000) == text


def check_random_headsets(rng, count):
    for _ in range(count):
        headset = random_headset(rng, is_centered=rng.random() < 0.25)
        tolerance = corner_radius(headset) * 10 ** rng.uniform(-4, 0)
        try:
            check_mesh(save_mesh(headset, tolerance, 65536), headset, tolerance, 65536)
        except Exception:
            print(f"with a tolerance of {tolerance} on {headset}")
            raise


if len(sys.argv) > 1:
    fine = float(sys.argv[1])
    check_mesh(save_mesh(WIDE, fine, 1000000), WIDE, fine, 1000000, probed=5000)
else:
    check_samples()
    check_random_headsets(random.Random(1), 80)
