import ./old_lens { OldLens }
import ./samples { Shape, flat, folds_at_1000, pincushion }

test "a curve that keeps rising has no fold" {
  expect find_first(each(flat, pincushion), 5000.0) is none
}

test "a fold is found only if it's within the radius" {
  expect find_first(folds_at_1000, 999.0) is none
  expect find_first(folds_at_1000, 1001.0) is some(fold)
    and fold.panel.is_near(1000.0, 1e-9)
    and fold.view.is_near(2000.0 / 3.0, 1e-9)
}

test "a fold that's a hundredth of a pixel wide is found" {
  // With a k2 of exactly 0.2, the slope would be (1 - r²)², which just touches zero.
  dipping = Curve { ..flat, k1: -2.0 / 3.0, k2: 0.2 - 2e-11 }
  expect find_first(dipping, 1500.0) is some(fold) and fold.panel.is_near(999.995, 1e-4)
  expect find_first(Curve { ..dipping, k2: 0.2 + 2e-11 }, 1500.0) is none
}

test "the largest coefficient doesn't hide a fold" {
  steep = Curve { ..flat, k3: -F64.max_value() }
  expect find_first(steep, 1500.0) is some(fold) and 3.0e-49 < fold.panel < 3.1e-49
}

test "huge coefficients of both signs don't hide a dip" {
  dipping = Curve { ..flat, k2: -F64.max_value() / each(1.0, 9.0, 65.0), k3: F64.max_value() / 9.0 }
  expect find_first(dipping, 5000.0) is some(fold) and 0.0 < fold.panel < 1e-73
}

test "the smallest coefficients don't hide a fold, or move it" {
  // k3 is a multiple of the smallest float, 2^-1074, which the focal length makes up for.
  multiple = each(1.0, 5.0, 100.0)
  curve = Curve { focal_length: 1000.0 / 2.0.powi(179), k3: -multiple * F64.from_bits(1) }
  expect find_first(curve, 1500.0) is some(fold)
    and fold.panel.is_near(1000.0 / (7.0 * multiple).pow(1.0 / 6.0), 1e-9)
}

test "the C formula rises at each pixel up to the fold, and is level there" (shape: Shape) {
  curve = shape.curve()
  fold = find_first(curve, 1500.0)
  end = fold?.panel else 1500.0

  var previous = 0.0
  for step in 1..=1500 {
    view = OldLens.forward(curve, end * F64(step) / 1500.0)
    expect view > previous
    previous = view
  }

  if fold is not none {
    expect OldLens.forward(curve, end - 0.01).is_near(OldLens.forward(curve, end + 0.01), 1e-8)
  }
}

// Returns a curve whose slope is (1 - r²/a²)(1 - r²/b²)(1 - r²/c²), for these three panel radii.
fn level_at(radii: [F64; 3]) -> Curve {
  [a, b, c] =
    radii.map(radius => (flat.focal_length / radius).powi(2)) else panic("there are three radii")
  Curve { ..flat, k1: -(a + b + c) / 3.0, k2: (a * b + b * c + c * a) / 5.0, k3: -a * b * c / 7.0 }
}

test "a dip of any width is found wherever it's planted, unless another fold comes first" {
  start = each(0.5, 30.0, 400.0, 750.0, 1001.0, 1499.9)
  width = each(0.002, 0.1, 5.0, 300.0)
  other = each(3.0, 600.0, 1200.0, 1600.0, F64.infinity())
  expect find_first(level_at([start, start + width, other]), 1500.0) is some(fold)
    and fold.panel.is_near(min(start, other), 1e-4)
}
