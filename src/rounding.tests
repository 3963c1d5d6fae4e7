import ./headset { Distortion, Headset }
import ./old_lens { OldLens }
import ./samples { flat, folding_at, headset_of, table_to_1000, weaving }

test "a radius rounds to the nearest, and an exact half rounds up" {
  (radius, decimals, expected) = each(
    (609.375, 2, 609.38),
    (1015.625, 2, 1015.63),
    (2.5, 0, 3.0),
    (0.49999999999999994, 0, 0.0),
    (999.55, 1, 999.5),  // The float is a little under the half.
    (999.9996, 3, 1000.0),
    (1e300, 9, 1e300),
  )

  expect round_radius(radius, decimals) == expected
}

test "rounding that makes two entries equal in either column is refused" {
  (scale, via) = each((0.1, 999.0), (10.0, 999.9), (10.0, 0.4))
  curve = Curve { ..flat, scale }
  built = Table.build(curve, Ray.through(curve, 1000.0), 50.0, via: Ray.through(curve, via))
  expect round_table(built, 0) fails :not_increasing
  expect round_table(built, 1).entries.size == 3
}

test "rounding may use up all of an entry's tolerance, but no more" {
  // The last entry is seen at 1,062.5.
  curve = Curve { ..flat, scale: 1.0625 }
  expect round_table(table_to_1000(curve, 0.5), 0).last().target == 1063.0
  expect round_table(table_to_1000(curve, 0.4999), 0) fails :out_of_tolerance
}

test "the peaks of a span tell its worst pixel to a thousandth, wherever that is" {
  curve = weaving(F64(each(0..=6)) / 6.0, F64(each(0..=6)) / 6.0)
  (start, end) = (Ray.through(curve, each(0.0, 450.0)), Ray.through(curve, 1000.0))

  var worst = 0.0
  for step in 1..200 {
    share = F64(step) / 200.0
    seen = OldLens.forward(curve, start.panel + (end.panel - start.panel) * share)
    worst = max(worst, (seen - start.view - (end.view - start.view) * share).abs())
  }

  (inner, outer) = (Entry { target: start.view, ray: start }, Entry { target: end.view, ray: end })
  expect not are_peaks_within(curve, inner, outer, worst * 0.9999)
  expect are_peaks_within(curve, inner, outer, worst * 1.001)
}

test "a slope is found each time that the curve passes through it" {
  // The slope is 2 (1 + 3 r² - r⁴), which is 6 where r² is 1 or 2.
  curve = Curve { ..flat, scale: 2.0, k1: 1.0, k2: -0.2 }
  expect find_slope(curve, 6.0, 1500.0).map(radius => radius.round_to(6)) == [1000.0, 1414.213562]
  expect find_slope(curve, 6.0, 999.0).is_empty() and find_slope(curve, 7.0, 1500.0).is_empty()
}

test "a slope is found even if dividing it by the scale would overflow" {
  curve = Curve { focal_length: 1.0, scale: 1e-300, k1: 1e302 }
  expect find_slope(curve, 3e8, 1200.0) is [radius] and radius.is_near(1000.0, 1e-9)
}

fn round_to_pixels(headset: Headset) -> RoundedTables {
  RoundedTables.build(headset, Correction.build(headset, 50.0), 0)
}

test "the edge's entry may round off the panel only if the usable radius stays on it" {
  // Green sees the edge at 809.55 or 836.535, which round up with it.
  shifted = Headset { ..headset_of(flat), center_y: 899.5 }
  kept = round_to_pixels(Headset { ..shifted, green: Distortion { scale: each(0.9, 0.93) } })
  expect kept.tables[1].entries[1].ray.panel == 900.0

  // Now it sees the edge at 810.4495, which rounds down.
  expect round_to_pixels(Headset {
    ..shifted,
    green: Distortion { scale: 0.901 },
  }) fails TooFewDecimals { decimals: 0, color: :green, damage: :past_edge }
}

test "a line that meets the edge exactly at the usable radius is kept" {
  half = each(10..60)
  kept = round_to_pixels(Headset { ..headset_of(flat), height: 2 * half - 1 })
  expect kept.tables[0].entries[1].ray.panel == F64(half)
}

test "rounding can't move a fold's entry so far that the usable radius passes the fold" {
  // The entry at the fold rounds from (6.4, 9.6) to (6, 10), or from (7.07, 10.6) to (7, 11).
  (fold, expected) = each((9.6, Damage.too_short), (10.6, Damage.past_fold))
  blue = folding_at(fold)
  expect round_to_pixels(Headset { ..headset_of(flat), blue }) fails TooFewDecimals {
    decimals: 0,
    color: :blue,
    damage,
  } and damage == expected
}

type Edge = left | right | top | bottom
type Tenths = Int where 1 <= it <= 20_000
type SparePixels = Int where 1 <= it <= 100_000

// A lens that's some tenths of a pixel from its nearest edge. Each side of the panel has some
// pixels to spare beyond twice that gap.
data Layout { edge: Edge, gap: Tenths, spare_width: SparePixels, spare_height: SparePixels }

// The lens is moved toward its edge by this share of the panel's width or height.
fn Layout.headset(self, moved: F64) -> Headset {
  (width, height) = (@gap / 5 + @spare_width, @gap / 5 + @spare_height)
  side = if @edge is :left | :right { width } else { height }
  position = match @edge {
    :left | :top => F64(@gap) / 10.0 - F64(side) * moved
    :right | :bottom => F64(side * 10 - @gap) / 10.0 + F64(side) * moved
  }

  // The edge is seen 0.02 px beyond the gap, so its entry rounds to the printed usable radius.
  centered = Headset { ..headset_of(Curve { ..flat, scale: 1.0 + 0.2 / F64(@gap) }), width, height }
  match @edge {
    :left | :right => Headset { ..centered, center_x: position }
    :top | :bottom => Headset { ..centered, center_y: position }
  }
}

fn round_to_tenths(headset: Headset) -> RoundedTables {
  RoundedTables.build(headset, Correction.build(headset, 50.0), 1)
}

test "a table may meet any edge, but not pass it by a part in 10¹⁵ of the panel" (layout: Layout) {
  kept = round_to_tenths(layout.headset(moved: 0.0))
  expect kept.tables[0].entries[1].ray.panel == F64(layout.gap) / 10.0

  // That's still over 1e-15 once the position has been rounded.
  past = layout.headset(moved: 1.25e-15)
  expect round_to_tenths(past) fails TooFewDecimals { damage: :past_edge, .. }
}
