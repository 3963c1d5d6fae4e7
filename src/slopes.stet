// A curve's slope, as a polynomial that can be searched for where it reaches a given level.
import ./old_lens { Curve }
import ./polynomial

// The derivative of legacy/lens.c's formula, less `level`, as a polynomial in
// (radius / focal length)². Only its sign matters, so it's scaled down if it or its own derivatives
// could have an infinite coefficient. Otherwise it's left alone, since a tiny coefficient would
// lose its digits.
pub fn minus(curve: Curve, level: F64) -> [F64; 4] {
  Curve { scale, k1, k2, k3, .. } = curve
  could_overflow = [level / scale, k1, k2, k3].any(k => k.abs() > F64.max_value() / 64.0)
  unit = if could_overflow { 1.0 / 64.0 } else { 1.0 }
  [unit - unit * level / scale, 3.0 * unit * k1, 5.0 * unit * k2, 7.0 * unit * k3]
}

// Returns the panel radii at which a polynomial in (radius / focal length)² changes sign.
pub fn sign_changes(curve: Curve, coefficients: [F64], panel_radius: F64) -> List<F64> {
  end = (panel_radius / curve.focal_length).powi(2)
  polynomial.sign_changes(coefficients, end).map(change => change.sqrt() * curve.focal_length)
}
