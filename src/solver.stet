// The new inverse, which keeps its answer between two rays until it's close enough.
import ./old_lens { Curve, Ray }

// Returns a ray that's seen within `precision` of `target`, which has to be between where `inner`
// and `outer` are seen. Returns none if the bracket closes to neighboring floats without one.
pub fn solve(curve: Curve, target: F64, inner: Ray, outer: Ray, precision: F64) -> Ray? {
  claim if result is some(ray) { inner.panel < ray.panel < outer.panel }
  claim if result is some(ray) { ray.view.is_near(target, precision) }
  claim if result is some(ray) { identical(ray.curve, curve) }

  var low = inner, high = outer, tries_secant = true
  loop {
    invariant identical(low, inner) or inner.panel < low.panel
    invariant identical(high, outer) or high.panel < outer.panel

    // A secant step is quick where the curve is nearly straight, but crawls near a fold. So every
    // other step halves the bracket.
    width = high.panel - low.panel
    secant = low.panel + width * ((target - low.view) / (high.view - low.view))
    is_secant_inside = low.panel < secant < high.panel
    guess = if tries_secant and is_secant_inside { secant } else { low.panel + width / 2.0 }
    if not (low.panel < guess < high.panel) { return none }

    ray = Ray.through(curve, guess)
    if ray.view.is_near(target, precision) { return ray }
    if ray.view < target { low = ray } else { high = ray }
    tries_secant = not tries_secant
  }
}
