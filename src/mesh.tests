import math { tau }
import vectors { vec2 }
import ./headset { Color, Distortion }
import ./old_lens { Curve, OldLens }
import ./samples {
  Hundredths, Shape, flat, folding_at, folds_at_1000, fringing, headset_of, headset_of_shapes,
}

fn mesh_of(headset: Headset, tolerance: Positive) -> Mesh {
  Mesh.build(headset, Correction.build(headset, tolerance), tolerance, 65536)
}

// Returns the sides that have a triangle on their left and none on their right.
fn Mesh.rim(self) -> List<(Int, Int)> {
  sides = @triangles.flat_map(([a, b, c]) => [(a, b), (b, c), (c, a)])
  distinct = Set.of(sides)
  expect distinct.size == sides.size
  sides.filter(((from, to)) => not distinct.has((to, from)))
}

// Unflipped triangles whose rim goes around once cover all that's inside it, and only once.
fn expect_fills_circle(mesh: Mesh, radius: F64, tolerance: F64) {
  expect mesh.vertices.all(vertex => vertex.view.length() <= radius * (1.0 + 1e-15))
  var turned = 0.0
  for (from, to) in mesh.rim() {
    (a, b) = (mesh.vertices[from].view, mesh.vertices[to].view)
    expect a.cross(b) / (b - a).length() >= max(radius - tolerance, 1e-9)
    turned += a.cross(b).atan2(a.dot(b))
  }

  expect turned.is_near(tau, 1e-9)
}

fn expect_seen_in_place(mesh: Mesh, headset: Headset, color: Color, tolerance: F64) {
  for triangle in mesh.triangles {
    for weights in [[1.0, 0.0, 0.0], [0.5, 0.5, 0.0], [0.5, 0.0, 0.5], [0.4, 0.3, 0.3]] {
      var view = Point.zero(), lit = Point.zero()
      for at, number in triangle {
        view += mesh.vertices[number].view.scale(weights[at])
        lit += (mesh.vertices[number].lit[Int(color)] - headset.center()).scale(weights[at])
      }

      radius = OldLens.forward(headset.curve(color), lit.length())
      expect (lit.normalize_or_zero().scale(radius) - view).length() <= tolerance
    }
  }
}

test "any lens, anywhere on the panel, gets a mesh that fills its circle within tolerance" (
  shapes: [Shape; 3],
  shift: (Hundredths, Hundredths),
) {
  center = vec2(1200.0 + F64(shift.0) * 9.7, 900.0 + F64(shift.1) * 7.3)
  headset = Headset { ..headset_of_shapes(shapes), center_x: center.x, center_y: center.y }
  correction = Correction.build(headset, 10.0)
  mesh = Mesh.build(headset, correction, 10.0, 65536)
  expect mesh.vertices[0] == Vertex { view: Point.zero(), lit: [center; 3] }
  expect_fills_circle(mesh, correction.usable.view_radius, 10.0)
  for color in Color.all { expect_seen_in_place(mesh, headset, color, 10.0) }
}

test "a lens that all but folds, halfway to the rim, still gets a mesh" {
  headset = Headset { ..headset_of(flat), green: Distortion { k1: -2.0, k2: 1.8000001 } }
  tolerance = each(1.0, 30.0, 1e6)
  mesh = mesh_of(headset, tolerance)
  expect_fills_circle(mesh, OldLens.forward(headset.curve(:green), 900.0), tolerance)
  expect_seen_in_place(mesh, headset, :green, tolerance)
}

test "the check refuses a mesh that's out of tolerance or flipped, in any one color" {
  correction = Correction.build(fringing, 20.0)
  var mesh = Mesh.build(fringing, correction, 20.0, 65536)
  expect mesh.is_sound(fringing, correction, 20.0) and not mesh.is_sound(fringing, correction, 10.0)

  color = each(0..3)
  mesh.vertices[1].lit[color].y += 25.0
  expect not mesh.is_sound(fringing, correction, 20.0) and mesh.is_sound(fringing, correction, 1e6)
  mesh.vertices[1].lit[color] = fringing.center()
  expect not mesh.is_sound(fringing, correction, 1e6)
}

test "the check refuses a mesh that's flipped only in the view" {
  correction = Correction.build(fringing, 1e6)
  var mesh = Mesh.build(fringing, correction, 1e6, 4)
  mesh.vertices[1].view.x *= -1.0
  expect not mesh.is_sound(fringing, correction, 1e6)
}

test "the check refuses a point that's off the panel or past its own color's fold" {
  headset = Headset { ..headset_of(flat), blue: folding_at(1000.0) }
  [red, _, blue] = Correction.build(headset, 2.0).channels
  expect can_light(headset, red, each(vec2(0.0, 0.0), vec2(2400.0, 1800.0)))
  outside = each(vec2(-1e-9, 9.0), vec2(9.0, -1e-9), vec2(2400.001, 9.0), vec2(9.0, 1800.001))
  expect not can_light(headset, red, outside)
  expect can_light(headset, blue, vec2(1800.0, 1699.9))
  expect not can_light(headset, blue, vec2(1800.0, 1700.1))
}

test "a mesh that floats can't hold is refused" {
  headset = each(
    // The panel's coordinates go in steps of 64 pixels here.
    Headset { ..headset_of(folds_at_1000), width: 1_000_000_000_000_000_000 },
    // Here a triangle's area underflows.
    headset_of(Curve { ..flat, scale: 1e-200 }),
    Headset { ..headset_of(flat), center_x: 1e-200 },
  )

  correction = Correction.build(headset, 1.0)
  expect Mesh.build(headset, correction, 1.0, 65536) fails NoMesh.beyond_precision
}
