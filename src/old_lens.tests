// These tests call the real C code.

test "the forward formula uses each of the curve's numbers" {
  curve = Curve { focal_length: 100.0, scale: 2.0, k1: 0.5, k2: 0.25, k3: 0.125 }
  expect Ray.through(curve, 0.0).view == 0.0
  expect Ray.through(curve, 200.0).view == 200.0 * 2.0 * (1.0 + 2.0 + 4.0 + 8.0)
}

test "the old inverse stops at its third guess" {
  // The guesses are 1/2, 4/5 and 25/41, and the true answer is near 0.6823.
  curve = Curve { focal_length: 1.0, k1: 1.0 }
  expect OldLens.inverse(curve, 1.0).is_near(25.0 / 41.0, 1e-15)
  expect OldLens.inverse(curve, 0.0) == 0.0
}

test "the old inverse can land on the wrong side of the center, or nowhere" {
  curve = Curve { focal_length: 1.0, k1: -1.0 }
  expect OldLens.inverse(curve, 2.0) < 0.0
  expect not OldLens.inverse(curve, 1.0).is_finite()
}
