// What has to be true of one of the mesh's triangles, at every point of it.
import vectors { Vec2 }
import ./old_lens { Curve, Positive }

pub type Point = Vec2<F64>
pub type Triangle = [Point; 3]

pub spec fn turn(a: Point, b: Point, c: Point) -> F64 {
  (b.x - a.x) * (c.y - a.y) - (b.y - a.y) * (c.x - a.x)
}

// Returns whether the triangle's `turn` is above 0 by more than its rounding. So it's above 0 in
// exact numbers, as well as in floats.
pub fn is_unflipped(triangle: Triangle) -> Bool {
  claim if result { turn(triangle[0], triangle[1], triangle[2]) > 0.0 }

  [a, b, c] = triangle
  (left, right) = ((b.x - a.x) * (c.y - a.y), (b.y - a.y) * (c.x - a.x))
  rounding = 4.0 * F64.epsilon() * (left.abs() + right.abs()) + F64.smallest_normal()
  left - right > rounding
}

// The formula's highest term is the radius times k3 r⁶, so an error is a polynomial of this degree.
const formula_degree = 7

// A polynomial's powers run from 0 to that degree.
const power_count = formula_degree + 1

// Rounding, here and in the old formula, moves an error by less than this share of the sum of the
// sizes of the formula's terms.
const rounding_margin = 128.0 * F64.epsilon()

// Returns true only if every point of `lit`, which is measured from the lens's center, is seen
// within `tolerance` of the matching point of `view`. It overstates a typical error by a seventh.
//
// Each point is a weighted mean of the corners, and its error is a polynomial in those weights. In
// turn, each value of that is a weighted mean of its Bernstein coefficients, so none is longer than
// the longest of them. Probing the C code as surely would take hundreds of calls for each triangle,
// so this expands legacy/lens.c's formula itself.
pub fn is_seen_within(curve: Curve, lit: Triangle, view: Triangle, tolerance: Positive) -> Bool {
  // So that extreme curves don't overflow, lit points are in units of `reach`, and errors are in
  // units of the tolerance.
  reach = lit.map(corner => corner.x.hypot(corner.y)).max() else panic("there are three corners")
  r2 = (reach / curve.focal_length).powi(2)
  terms = [1.0, curve.k1 * r2, curve.k2 * r2 * r2, curve.k3 * r2 * r2 * r2].map(
    term => term * curve.scale * (reach / tolerance)
  )

  x = Patch.across(lit, corner => corner.x / reach)
  y = Patch.across(lit, corner => corner.y / reach)
  squared_radius = x.times(x).plus(y.times(y), 1.0)
  var magnification = Patch.constant(terms[3])
  for power in reverse 0..3 {
    raised = magnification.times(squared_radius)
    magnification = raised.plus(ones[raised.degree], terms[power])
  }

  // The wanted point is of degree 1, and has to be raised to the formula's degree to be subtracted.
  wanted_x = ones[formula_degree - 1].times(Patch.across(view, corner => corner.x / tolerance))
  wanted_y = ones[formula_degree - 1].times(Patch.across(view, corner => corner.y / tolerance))
  error_x = magnification.times(x).plus(wanted_x, -1.0)
  error_y = magnification.times(y).plus(wanted_y, -1.0)

  allowed = 1.0 - rounding_margin * (1.0 + terms.sum(term => term.abs()))
  for i in 0..=formula_degree {
    for j in 0..=formula_degree - i {
      error = Vec2 { x: error_x.coefficients[i][j], y: error_y.coefficients[i][j] }
      if not (error.length() <= allowed * ones[formula_degree].coefficients[i][j]) { return false }
    }
  }

  true
}

// A polynomial in the weights a, b and c of a triangle's corners, whose terms all have one degree.
// `coefficients[i][j]` goes with a to the i, b to the j, and c to the rest of that degree.
data Patch {
  degree: Int,
  coefficients: [[F64; power_count]; power_count] = [[0.0; power_count]; power_count],
}

// The powers of a + b + c. They're all 1, so they raise a patch's degree without changing its
// values. Dividing a patch's coefficients by theirs gives its Bernstein coefficients.
const ones: List<Patch> = List.filled_by(power_count, one_of_degree)

fn one_of_degree(degree: Int) -> Patch {
  var one = Patch.constant(1.0)
  for _ in 0..degree { one = one.times(Patch.across([Vec2.zero(); 3], _ => 1.0)) }
  one
}

fn Patch.constant(value: F64) -> Patch {
  var patch = Patch { degree: 0 }
  patch.coefficients[0][0] = value
  patch
}

// Interpolates linearly between a value at each corner.
fn Patch.across(triangle: Triangle, value_at: fn(Point) -> F64) -> Patch {
  var patch = Patch { degree: 1 }
  patch.coefficients[1][0] = value_at(triangle[0])
  patch.coefficients[0][1] = value_at(triangle[1])
  patch.coefficients[0][0] = value_at(triangle[2])
  patch
}

fn Patch.times(self, other: Patch) -> Patch {
  var product = Patch { degree: @degree + other.degree }
  for k in 0..=other.degree {
    for l in 0..=other.degree - k {
      factor = other.coefficients[k][l]
      for i in 0..=@degree {
        for j in 0..=@degree - i {
          product.coefficients[i + k][j + l] += @coefficients[i][j] * factor
        }
      }
    }
  }

  product
}

// Adds `factor` times `other`.
fn Patch.plus(take self, other: Patch, factor: F64) -> Patch {
  require other.degree == @degree

  for i in 0..=@degree {
    for j in 0..=@degree - i { @coefficients[i][j] += other.coefficients[i][j] * factor }
  }

  self
}
