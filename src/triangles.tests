import vectors { vec2 }
import ./old_lens { OldLens }
import ./samples { Hundredths, Shape, flat, pincushion }
import ./triples

test "a triangle is flipped if it turns the other way, or if floats can't tell which way" {
  (a, b, c) = (vec2(1.0, 1.0), vec2(3.0, 1.0), vec2(1.0, 2.0))
  expect is_unflipped([a, b, c]) and is_unflipped([c, a, b])
  expect not is_unflipped([a, c, b]) and not is_unflipped([a, b, b])
  expect not is_unflipped([a, vec2(2.0, 2.0), vec2(3.0, 3.0000000000000004)])

  size = each(1e-170, 1e170, F64.nan())
  expect not is_unflipped([a.scale(size), b.scale(size), c.scale(size)])
}

fn seen(curve: Curve, lit: Point) -> Point {
  radius = lit.length()
  if radius == 0.0 { lit } else { lit.scale(OldLens.forward(curve, radius) / radius) }
}

// Returns the worst error that the C formula shows on a grid over the triangle.
fn worst_probe(curve: Curve, lit: Triangle, view: Triangle) -> F64 {
  var worst = 0.0
  for i in 0..=12 {
    for j in 0..=12 - i {
      (a, b, c) = (F64(i) / 12.0, F64(j) / 12.0, F64(12 - i - j) / 12.0)
      place = seen(curve, lit[0].scale(a) + lit[1].scale(b) + lit[2].scale(c))
      worst = max(worst, (place - view[0].scale(a) - view[1].scale(b) - view[2].scale(c)).length())
    }
  }

  worst
}

test "no triangle passes at a tolerance that the C formula shows it to miss" (
  shape: Shape,
  corners: [(Hundredths, Hundredths); 3],
  is_small: Bool,
) {
  (start, step) = if is_small { (vec2(600.0, -300.0), 0.2) } else { (vec2(0.5, 0.0), 10.0) }
  lit = triples.map(corners, ((x, y)) => start + vec2(F64(x), F64(y)).scale(step))
  view = triples.map(lit, corner => seen(shape.curve(), corner))
  worst = worst_probe(shape.curve(), lit, view)
  if worst > 0.0 { expect not is_seen_within(shape.curve(), lit, view, worst) }
}

test "a small triangle passes at little more than its worst error, on a curve of any size" {
  lit = [vec2(700.0, 100.0), vec2(712.0, 95.0), vec2(708.0, 115.0)]
  curve = each(pincushion, Curve { ..flat, scale: 2.0, k1: -0.1 }, Curve { ..flat, k3: 0.3 })
  view = triples.map(lit, corner => seen(curve, corner))
  worst = worst_probe(curve, lit, view)

  size = each(1.0, 1e-200, 1e200)
  scaled = Curve { ..curve, scale: curve.scale * size }
  scaled_view = triples.map(view, corner => corner.scale(size))
  expect is_seen_within(scaled, lit, scaled_view, worst * size * 1.2)
  expect not is_seen_within(scaled, lit, scaled_view, worst * size)
}

test "a corner's error is the straight distance, and counts in full" {
  lit = [vec2(0.0, 0.0), vec2(100.0, 0.0), vec2(0.0, 100.0)]
  var view = copy lit
  view[each(0..3)] += vec2(0.3, -0.4)
  expect is_seen_within(flat, lit, view, 0.501) and not is_seen_within(flat, lit, view, 0.499)
}

test "nothing passes at a tolerance that's lost in rounding, or with a corner that isn't a number" {
  lit = [vec2(0.0, 0.0), vec2(100.0, 0.0), vec2(0.0, 100.0)]
  expect is_seen_within(flat, lit, lit, 1e-10) and not is_seen_within(flat, lit, lit, 1e-13)

  lost = [lit[0], vec2(F64.nan(), 0.0), lit[2]]
  expect not is_seen_within(flat, lost, lit, 1.0) and not is_seen_within(flat, lit, lost, 1.0)
}
