#!/usr/bin/env python3
"""Runs the built program on each sample headset, and checks all that it says of the two versions.

placements.csv, the printed rings and maps.svg are each compared with placements that are worked
out here, from three guesses or from the saved tables.
"""
import bisect
import math
import re
from xml.etree import ElementTree

from model import COLORS, forward, magnification
from program import run_with_out, saved_entries, saved_rows
from samples import FOLDING, WIDE

VERSIONS = {"old": "Old inverse", "new": "New tables"}
FLAWS = {"error": "pixel error", "fringe": "color fringe"}
LIGHTS = ("#ff0000", "#00ff00", "#0030ff")
STEPS = 2000
DISC_RADIUS = 170


class Version:
    """Where one version should place its pixels, out to the view radius `rim`."""

    def __init__(self, name, headset, rim):
        self.name, self.headset, self.rim = name, headset, rim
        self.tables = {color: saved_entries(color) for color in COLORS}
        self.targets = [rim * (step / STEPS) for step in range(STEPS + 1)]
        seen = [(target, self.views(target)) for target in self.targets]
        self.flaws = {
            "error": [max(abs(view - target) for view in views) for target, views in seen],
            "fringe": [max(views) - min(views) for _, views in seen],
        }

    def lit(self, color, target):
        if self.name == "old":
            radius = target
            for _ in range(3):
                radius = target / magnification(self.headset, color, radius)
            return radius

        at = bisect.bisect_left(self.tables[color], (target,), lo=1)
        (view, panel), (next_view, next_panel) = self.tables[color][at - 1 : at + 1]
        return panel + (next_panel - panel) * (target - view) / (next_view - view)

    def views(self, target):
        return [forward(self.headset, color, self.lit(color, target)) for color in COLORS]

    def worst_by_ring(self, flaw, count):
        worst = [0] * count
        for step in range(1, STEPS + 1):
            ring = math.ceil(step * count / STEPS) - 1
            worst[ring] = max(worst[ring], self.flaws[flaw][step])
        return worst


def is_close(text, number, slack=1e-9):
    return math.isclose(float(text), number, rel_tol=1e-8, abs_tol=slack)


def shows_flaw(text, pixels):
    return text == "lost" if pixels >= 1e6 else is_close(text, pixels, 0.000501)


def check_placements(version, rows):
    assert len(rows) == STEPS + 1
    for step, (row, target) in enumerate(zip(rows, version.targets)):
        assert is_close(row["view_radius"], target), row
        assert all(is_close(row[color], version.lit(color, target)) for color in COLORS), row
        assert all(is_close(row[flaw], version.flaws[flaw][step]) for flaw in FLAWS), row


def check_rings(version, summary):
    header, *rows = [re.split("  +", line.strip()) for line in summary.splitlines()[-11:]]
    for flaw in FLAWS:
        column = header.index(f"{version.name} {flaw}")
        for row, worst in zip(rows, version.worst_by_ring(flaw, 10)):
            assert shows_flaw(row[column], worst), (header[column], row)


def check_accurate_radius(old, summary, tolerance):
    first_miss = next(step for step, error in enumerate(old.flaws["error"]) if error > tolerance)
    radius = math.floor(old.targets[first_miss - 1] * 10) / 10
    assert f"The old inverse is within {tolerance} px up to {radius} px." in summary, radius


def check_heat_map(version, flaw, disc, legend):
    """Reads the map as a person would, by what's painted last at each radius and by the legend."""
    for ring, worst in enumerate(version.worst_by_ring(flaw, DISC_RADIUS)):
        covering = [circle for circle in disc.findall("{*}circle") if float(circle.get("r")) > ring]
        expected = [fill for least, fill in legend if least <= worst][-1]
        assert covering[-1].get("fill") == expected, (version.name, flaw, ring)

    caption = disc.findall("{*}text")[1].text
    assert shows_flaw(caption.removeprefix("Worst, in pixels: "), max(version.flaws[flaw])), caption


def check_test_pattern(version, disc):
    grid = []
    for dot in disc.findall("{*}g"):
        ring, *lights = dot
        angle = math.radians(float(re.fullmatch(r"rotate\((.*)\)", dot.get("transform"))[1]))
        cells = float(ring.get("cx")) / DISC_RADIUS * 7
        grid.append((round(cells * math.cos(angle)), round(cells * math.sin(angle))))
        share = math.hypot(*grid[-1]) / 7
        assert is_close(ring.get("cx"), share * DISC_RADIUS, 0.00501), grid[-1]

        offsets = [view / version.rim * DISC_RADIUS for view in version.views(share * version.rim)]
        visible = [(fill, x) for fill, x in zip(LIGHTS, offsets) if abs(x) <= DISC_RADIUS]
        for light, (fill, x) in zip(lights, visible, strict=True):
            assert light.get("fill") == fill, (version.name, grid[-1])
            assert is_close(light.get("cx"), x, 0.00501), (version.name, grid[-1])

    assert sorted(grid) == [(x, y) for x in range(-7, 8) for y in range(-7, 8) if x * x + y * y < 49]


def check_maps(version):
    *groups, key = ElementTree.parse("out/maps.svg").findall("{*}g")
    assert len({group.get("transform") for group in groups}) == 6  # No disc is on top of another.

    discs = {group.findtext("{*}text"): group for group in groups}
    labels = {text.get("x"): text.text for text in key.findall("{*}text")[1:]}
    legend = [(float(labels[rect.get("x")]), rect.get("fill")) for rect in key.findall("{*}rect")]
    title = VERSIONS[version.name]
    for flaw, subject in FLAWS.items():
        check_heat_map(version, flaw, discs[f"{title}: {subject}"], legend)
    check_test_pattern(version, discs[f"{title}: test pattern"])


for headset, tolerance in ((WIDE, 0.5), (FOLDING, 0.05)):
    summary = run_with_out(headset, tolerance)
    rows = list(saved_rows("placements.csv"))
    rim = float(rows[-1]["view_radius"])
    assert summary.startswith(f"Usable viewing radius: {math.floor(rim * 10) / 10} px")
    for name in VERSIONS:
        version = Version(name, headset, rim)
        check_placements(version, [row for row in rows if row["version"] == name])
        check_rings(version, summary)
        check_maps(version)
        if name == "old":
            check_accurate_radius(version, summary, tolerance)
