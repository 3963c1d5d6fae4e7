// A *fold* is where the forward curve stops rising. Past it, two pixels are seen in the same place,
// so the curve has no inverse.
import ./old_lens { Curve, Ray }
import ./polynomial

// Each term of the slope is lowered by this share of its size, which is twice what rounding can add
// to it. So the search can only find a fold early, and never late or not at all.
const rounding_margin = 8.0 * F64.epsilon()

// Returns the fold nearest the center, if there's one within `panel_radius`.
pub fn find_first(curve: Curve, panel_radius: F64) -> Ray? {
  claim if result is some(fold) { identical(fold.curve, curve) }

  least_slope =
    slope_minus(curve, 0.0).map(coefficient => coefficient - coefficient.abs() * rounding_margin)
  Ray.through(curve, try sign_changes(curve, least_slope, panel_radius).first())
}

// Returns each panel radius within `panel_radius` where the curve's slope passes through `slope`.
pub fn find_slope(curve: Curve, slope: F64, panel_radius: F64) -> List<F64> {
  sign_changes(curve, slope_minus(curve, slope), panel_radius)
}

// The derivative of legacy/lens.c's formula, less `level`, as a polynomial in
// (radius / focal length)². Only its sign matters, so it's scaled down if it or its own derivatives
// could have an infinite coefficient. Otherwise it's left alone, since a tiny coefficient would
// lose its digits.
fn slope_minus(curve: Curve, level: F64) -> [F64; 4] {
  Curve { scale, k1, k2, k3, .. } = curve
  could_overflow = [level / scale, k1, k2, k3].any(k => k.abs() > F64.max_value() / 64.0)
  unit = if could_overflow { 1.0 / 64.0 } else { 1.0 }
  [unit - unit * level / scale, 3.0 * unit * k1, 5.0 * unit * k2, 7.0 * unit * k3]
}

// Returns the panel radii at which a polynomial in (radius / focal length)² changes sign.
fn sign_changes(curve: Curve, coefficients: [F64], panel_radius: F64) -> List<F64> {
  end = (panel_radius / curve.focal_length).powi(2)
  polynomial.sign_changes(coefficients, end).map(change => change.sqrt() * curve.focal_length)
}
