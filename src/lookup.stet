// One color's lookup table, which has more entries where its curve bends more.
import math { pi }
import ./old_lens { Curve, Positive, Ray }
import ./solver

// To be seen at the view radius `target`, a pixel is lit at `ray.panel`.
pub data Entry { target: F64, ray: Ray }

pub type Table {
  pub readonly curve: Curve,
  pub readonly tolerance: Positive,
  pub readonly entries: List<Entry>,
}
  // The center maps to the center.
  claim @entries.size >= 1 and @entries[0].target == 0.0 and @entries[0].ray.panel == 0.0

  // Both columns are strictly increasing.
  claim every j in 0..@entries.size {
    every i in 0..j {
      @entries[i].target < @entries[j].target and @entries[i].ray.panel < @entries[j].ray.panel
    }
  }

  // Every entry returns to its target through the old forward formula, with this table's curve.
  claim every entry in @entries { entry.ray.view.is_near(entry.target, @tolerance) }
  claim every entry in @entries { identical(entry.ray.curve, @curve) }

// 64-bit floats can't hold this curve to this tolerance.
pub data BeyondPrecision {}

// A tolerance under this share of the largest view radius would be lost in the formula's rounding.
const finest_relative_tolerance = 1e-12

// Entries are solved to this share of the tolerance, which leaves the rest for interpolation.
const entry_share = 0.01

// Between two entries, the error of interpolating is a polynomial of degree 7, like the formula.
// If that is probed in 16 Chebyshev steps, the worst probe shows at least cos(7π / 32), or 77%, of
// the worst error anywhere (Ehlich and Zeller, 1964). So change these two together.
const probe_steps = 16
const probe_share = 0.75

// Builds the table from the center out to `end`. The curve mustn't fold before that. If `via` is on
// the way, it gets an entry of its own, so that nothing inside it is interpolated to beyond it.
pub fn Table.build(curve: Curve, end: Ray, tolerance: Positive, via: Ray? = none) -> Table {
  proved require identical(end.curve, curve)
  proved require if via is some(ray) { identical(ray.curve, curve) }
  claim if succeeds {
    identical(result.curve, curve) and result.tolerance == tolerance
  }

  claim if succeeds {
    result.last().target == end.view and result.last().ray.panel == end.panel
  }

  claim if succeeds and via is some(ray) {
    if 0.0 < ray.panel < end.panel and 0.0 < ray.view < end.view {
      any entry in result.entries { entry.target == ray.view and entry.ray.panel == ray.panel }
    }
  }

  center = Entry { target: 0.0, ray: Ray.through(curve, 0.0) }
  outermost = Entry { target: end.view, ray: end }
  is_resolvable = end.view.is_finite() and tolerance >= end.view * finest_relative_tolerance
  if not (is_resolvable and center.precedes(outermost)) { fail BeyondPrecision {} }

  var built = Table { curve, tolerance, entries: [center] }
  if via is some(ray) {
    stop = Entry { target: ray.view, ray }
    if center.precedes(stop) and stop.precedes(outermost) { built.extend_to(stop) }
  }

  built.extend_to(outermost)
  built
}

pub fn Table.last(self) -> Entry {
  // The claims about folds rely on this being the outermost entry.
  claim every entry in @entries {
    entry.target <= result.target and entry.ray.panel <= result.ray.panel
  }

  @entries[@entries.size - 1]
}

// Returns where to light a pixel so that it's seen at `view_radius`, or none outside the table.
pub fn Table.panel_radius(self, view_radius: F64) -> F64? {
  claim (result is not none) == (0.0 <= view_radius <= @last().target)
  claim if view_radius == 0.0 { result == 0.0 }
  claim if result is some(radius) { radius <= @last().ray.panel }
  claim if result is some(radius) {
    every entry in @entries {
      if view_radius <= entry.target { radius <= entry.ray.panel }
    }
  }

  if not (0.0 <= view_radius <= @last().target) { return none }
  if view_radius == 0.0 { return 0.0 }

  at = @entries.partition_point(entry => entry.target < view_radius)
  (inner, outer) = (@entries[at - 1], @entries[at])
  fraction = (view_radius - inner.target) / (outer.target - inner.target)
  radius = interpolate(inner.ray.panel, outer.ray.panel, fraction)

  // Rounding could overshoot the outer entry, which may be a fold.
  if radius < outer.ray.panel { radius } else { outer.ray.panel }
}

// Returns a table of the same curve and tolerance, with just the center's entry.
pub fn Table.center_only(self) -> Table {
  claim identical(result.curve, @curve) and result.tolerance == @tolerance
  claim result.entries.size == 1

  Table { curve: @curve, tolerance: @tolerance, entries: [@entries[0]] }
}

// It's up to the caller to check the pixels between the last entry and `next`.
pub fn Table.push(edit self, next: Entry) {
  proved require @last().precedes(next) and next.ray.view.is_near(next.target, @tolerance)
  proved require identical(next.ray.curve, @curve)

  @entries.push(next)
}

// Adds `next`, after as many entries as it takes to get there within tolerance.
fn Table.extend_to(edit self, next: Entry) {
  proved require @last().precedes(next) and next.ray.view.is_near(next.target, @tolerance)
  proved require identical(next.ray.curve, @curve)
  claim identical(@curve, old @curve) and @tolerance == old @tolerance
  claim if succeeds { identical(@last(), next) }
  claim @entries.size >= (old @entries).size
    and every at, entry in old @entries { identical(@entries[at], entry) }

  previous = @last()
  if can_interpolate(@curve, previous, next, @tolerance) { return @entries.push(next) }

  @extend_to(entry_between(@curve, previous, next, @tolerance))
  @extend_to(next)
}

fn entry_between(curve: Curve, inner: Entry, outer: Entry, tolerance: Positive) -> Entry {
  claim if succeeds { inner.precedes(result) and result.precedes(outer) }
  claim if succeeds { result.ray.view.is_near(result.target, tolerance) }
  claim if succeeds { identical(result.ray.curve, curve) }

  target = interpolate(inner.target, outer.target, 0.5)
  if not (inner.target < target < outer.target) { fail BeyondPrecision {} }

  precision = tolerance * entry_share
  prove precision <= tolerance by bits
  ray = solver.solve(curve, target, inner.ray, outer.ray, precision) else fail BeyondPrecision {}
  Entry { target, ray }
}

// Returns whether a straight line between two entries keeps every pixel within tolerance.
fn can_interpolate(curve: Curve, inner: Entry, outer: Entry, tolerance: Positive) -> Bool {
  for step in 1..probe_steps {
    fraction = (1.0 - (pi * F64(step) / F64(probe_steps)).cos()) / 2.0
    probe = Ray.through(curve, interpolate(inner.ray.panel, outer.ray.panel, fraction))
    target = interpolate(inner.target, outer.target, fraction)
    if not probe.view.is_near(target, tolerance * probe_share) { return false }
  }

  true
}

pub fn Entry.precedes(self, other: Entry) -> Bool {
  @target < other.target and @ray.panel < other.ray.panel
}

fn interpolate(from: F64, to: F64, fraction: F64) -> F64 { from + (to - from) * fraction }
