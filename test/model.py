"""A model of the lens and its tables, which shares no code with the program.

Folds are counted in exact fractions by Sturm's theorem, so none is too narrow to be seen here.
"""
import math
from fractions import Fraction

COLORS = ("red", "green", "blue")


def magnification(headset, color, radius):
    curve = headset[color]
    r = radius / headset["focal_length"]

    # Each power is applied in two halves, since the whole may overflow where its term doesn't.
    return curve["scale"] * (1 + sum(curve.get(f"k{n}", 0) * r**n * r**n for n in (1, 2, 3)))


def forward(headset, color, radius):
    return radius * magnification(headset, color, radius)


def count_roots(polynomial, end):
    """Counts the distinct roots from 0 to end. Coefficients go from the constant term up."""

    def trimmed(terms):
        return trimmed(terms[:-1]) if terms and terms[-1] == 0 else terms

    def remainder(terms, divisor):
        while len(terms) >= len(divisor):
            shifted = [0] * (len(terms) - len(divisor)) + divisor
            terms = trimmed([a - b * terms[-1] / divisor[-1] for a, b in zip(terms, shifted)])
        return terms

    chain = [trimmed(polynomial), trimmed([n * term for n, term in enumerate(polynomial)][1:])]
    while chain[-1]:
        chain.append([-term for term in remainder(chain[-2], chain[-1])])

    def sign_changes(x):
        values = [sum(term * x**n for n, term in enumerate(terms)) for terms in chain]
        signs = [value > 0 for value in values if value != 0]
        return sum(a != b for a, b in zip(signs, signs[1:]))

    return sign_changes(0) - sign_changes(end)


def center(headset):
    return headset.get("center_x", headset["width"] / 2), headset.get("center_y", headset["height"] / 2)


def corner_radius(headset):
    corners = [(x, y) for x in (0, headset["width"]) for y in (0, headset["height"])]
    return max(math.dist(center(headset), corner) for corner in corners)


def first_fold(headset, color):
    """Returns the panel radius of the first fold on the panel, or None."""
    slope = [Fraction(1)] + [(2 * n + 1) * Fraction(headset[color].get(f"k{n}", 0)) for n in (1, 2, 3)]

    def folds_within(radius):
        return count_roots(slope, (Fraction(radius) / Fraction(headset["focal_length"])) ** 2) > 0

    low, high = 0, corner_radius(headset)
    if not folds_within(high):
        return None
    for _ in range(40):
        middle = (low + high) / 2
        low, high = (low, middle) if folds_within(middle) else (middle, high)
    return high


def usable_limit(headset, folds):
    """Returns the usable radius by the rule in README.md, and the words for what stops it."""
    x, y = center(headset)
    limits = []
    for color, fold in folds.items():
        if fold is not None:
            limits.append((0.98 * forward(headset, color, fold), f"just short of the fold in {color}"))
        for edge in (x, y, headset["width"] - x, headset["height"] - y):
            if fold is None or edge < fold:
                limits.append((forward(headset, color, edge), f"where {color} meets the panel's edge"))
    return min(limits)


def check_entries(headset, color, entries, tolerance):
    """Checks the rules for a color's table, whose entries are (view radius, panel radius)."""
    assert entries[0] == (0, 0)
    for (view, panel), (next_view, next_panel) in zip(entries, entries[1:]):
        assert view < next_view and panel < next_panel, (color, view)
        for share in (0.25, 0.5, 0.75, 1):
            seen = forward(headset, color, panel + (next_panel - panel) * share)
            assert abs(seen - (view + (next_view - view) * share)) <= tolerance, (color, view, share)
