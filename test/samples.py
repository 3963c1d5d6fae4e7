"""The headsets that the scripts share."""
import json
import pathlib

from model import COLORS, corner_radius

HEADSETS = pathlib.Path(__file__).resolve().parent.parent / "headsets"
WIDE_FILE, FOLDING_FILE = HEADSETS / "wide.json", HEADSETS / "folding.json"
WIDE, FOLDING = (json.loads(file.read_text()) for file in (WIDE_FILE, FOLDING_FILE))


def random_headset(rng, is_centered):
    headset = {side: round(4000 ** rng.random() ** 0.25) for side in ("width", "height")}
    if not is_centered:
        for field, side in (("center_x", "width"), ("center_y", "height")):
            headset[field] = headset[side] * rng.uniform(0.01, 0.99)

    # The focal length may be extreme, and the coefficients then make up for it.
    reach = 10.0 ** rng.choice([0, 0, rng.uniform(-50, 50), -51, 53.5])
    headset["focal_length"] = corner_radius(headset) / reach
    strength = rng.choice([0.1, 0.5, 3])
    for color in COLORS:
        curve = {f"k{n}": rng.uniform(-strength, strength) / reach**n / reach**n for n in (1, 2, 3)}
        headset[color] = {"scale": rng.uniform(0.5, 1.5), **curve}
    return headset
