import ./folds
import ./old_lens { OldLens }
import ./samples { Shape, flat, folds_at_1000, pincushion, table_to_1000, weaving }

test "a flat lens needs only its two ends" {
  built = table_to_1000(flat)
  expect built.entries.map(entry => entry.target) == [0.0, 1000.0]
  expect built.panel_radius(250.0) == 250.0
  expect built.panel_radius(each(-0.001, 1000.001, F64.nan())) is none
}

test "entries crowd together toward a fold" {
  targets = table_to_1000(folds_at_1000).entries.map(entry => entry.target)
  last_gap = targets[targets.size - 1] - targets[targets.size - 2]
  expect targets[1] > 100.0 * last_gap
}

test "a tolerance that's 100 times finer takes about 10 times the entries" {
  coarse = table_to_1000(pincushion, 0.05).entries.size
  fine = table_to_1000(pincushion, 0.0005).entries.size
  expect coarse < 128 and 8 * coarse < fine < 12 * coarse
}

test "what floats can't hold is refused" {
  expect table_to_1000(pincushion, 1e-12) fails BeyondPrecision {}
  end = Ray.through(pincushion, each(0.0, 1e300, F64.nan()))
  expect Table.build(pincushion, end, 0.05) fails BeyondPrecision {}
}

test "an S-shaped curve isn't taken for straight because its middle is on the chord" {
  // 0.25 k1 + 0.0625 k2 == k1 + k2, so it magnifies as much at 500 as at 1,000.
  curve = Curve { ..flat, k1: 0.25, k2: -0.2 }
  expect table_to_1000(curve).panel_radius(250.0) is some(radius)
    and OldLens.forward(curve, radius).is_near(250.0, 0.05)
}

test "the probes refuse a span whose worst pixel is just out of tolerance, wherever that is" {
  curve = weaving(F64(each(0..=12)) / 12.0, F64(each(0..=12)) / 12.0)
  end = Ray.through(curve, 1000.0)

  var worst = 0.0
  for step in 1..200 {
    share = F64(step) / 200.0
    worst = max(worst, (OldLens.forward(curve, 1000.0 * share) - end.view * share).abs())
  }

  inner = Entry { target: 0.0, ray: Ray.through(curve, 0.0) }
  outer = Entry { target: end.view, ray: end }
  expect not can_interpolate(curve, inner, outer, worst * 0.9999)
  expect can_interpolate(curve, inner, outer, worst * 2.0)
}

table Strictness | tolerance: Positive {
  loose          | 20.0
  usual          | 0.05
}

test "entries, and the pixels between them, return to their targets" (
  shape: Shape,
  strictness: Strictness,
) {
  curve = shape.curve()
  end = folds.find_first(curve, 1000.0) else Ray.through(curve, 1000.0)
  built = Table.build(curve, end, strictness.tolerance)
  for entry in built.entries {
    expect OldLens.forward(curve, entry.ray.panel).is_near(entry.target, strictness.tolerance)
  }

  var previous = -1.0
  for step in 0..=997 {
    target = end.view * (F64(step) / 997.0)
    radius = built.panel_radius(target) else panic("the target is inside the table")
    expect radius > previous
    expect OldLens.forward(curve, radius).is_near(target, strictness.tolerance)
    previous = radius
  }
}
