import ./headset { Distortion, Headset }
import ./samples { flat, headset_of }

fn round_to_pixels(headset: Headset) -> RoundedTables {
  RoundedTables.build(Correction.build(headset, 50.0), 0)
}

test "the edge's entry may round off the panel only if the usable radius stays on it" {
  // Green sees the edge at 809.55 or 836.535, which round up with it.
  shifted = Headset { ..headset_of(flat), center_y: 899.5 }
  kept = round_to_pixels(Headset { ..shifted, green: Distortion { scale: each(0.9, 0.93) } })
  expect kept.tables[1].entries[1].ray.panel == 900.0

  // Now it sees the edge at 810.4495, which rounds down.
  expect round_to_pixels(Headset {
    ..shifted,
    green: Distortion { scale: 0.901 },
  }) fails TooFewDecimals { decimals: 0, color: :green, damage: :past_edge }
}

test "a line that meets the edge exactly at the usable radius is kept" {
  half = each(10..60)
  kept = round_to_pixels(Headset { ..headset_of(flat), height: 2 * half - 1 })
  expect kept.tables[0].entries[1].ray.panel == F64(half)
}

test "rounding can't move a fold's entry so far that the usable radius passes the fold" {
  // The entry at the fold rounds from (6.4, 9.6) to (6, 10), or from (7.07, 10.6) to (7, 11).
  (fold, expected) = each((9.6, Damage.too_short), (10.6, Damage.past_fold))
  blue = Distortion { k1: -1.0 / (3.0 * (fold / 1000.0).powi(2)) }
  expect round_to_pixels(Headset { ..headset_of(flat), blue }) fails TooFewDecimals {
    decimals: 0,
    color: :blue,
    damage,
  } and damage == expected
}
