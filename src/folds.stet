// A *fold* is where the forward curve stops rising. Past it, two pixels are seen in the same place,
// so the curve has no inverse.
import ./old_lens { Curve, Ray }
import ./slopes

// Each term of the slope is lowered by this share of its size, which is twice what rounding can add
// to it. So the search can only find a fold early, and never late or not at all.
const rounding_margin = 8.0 * F64.epsilon()

// Returns the fold nearest the center, if there's one within `panel_radius`.
pub fn find_first(curve: Curve, panel_radius: F64) -> Ray? {
  claim if result is some(fold) { identical(fold.curve, curve) }

  least_slope =
    slopes.minus(curve, 0.0).map(coefficient => coefficient - coefficient.abs() * rounding_margin)
  Ray.through(curve, try slopes.sign_changes(curve, least_slope, panel_radius).first())
}
