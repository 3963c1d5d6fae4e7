// A *fold* is where the forward curve stops rising. Past it, two pixels are seen in the same place,
// so the curve has no inverse.
import ./old_lens { Curve, Ray }
import ./polynomial

// Each term of the slope is lowered by this share of its size, which is twice what rounding can add
// to it. So the search can only find a fold early, and never late or not at all.
const rounding_margin = 8.0 * F64.epsilon()

// Returns the fold nearest the center, if there's one within `panel_radius`.
pub fn find_first(curve: Curve, panel_radius: F64) -> Ray? {
  claim if result is some(fold) { identical(fold.curve, curve) }

  // This is the derivative of legacy/lens.c's formula, as a polynomial in (radius / focal length)².
  // Only its sign matters, so it's scaled down if it or its own derivatives could have an infinite
  // coefficient. Otherwise it's left alone, since a tiny coefficient would lose its digits.
  could_overflow = [curve.k1, curve.k2, curve.k3].any(k => k.abs() > F64.max_value() / 64.0)
  unit = if could_overflow { 1.0 / 64.0 } else { 1.0 }
  slope = [unit, 3.0 * unit * curve.k1, 5.0 * unit * curve.k2, 7.0 * unit * curve.k3]
  least_slope = slope.map(coefficient => coefficient - coefficient.abs() * rounding_margin)

  end = (panel_radius / curve.focal_length).powi(2)
  first = try polynomial.sign_changes(least_slope, end).first()
  Ray.through(curve, first.sqrt() * curve.focal_length)
}
