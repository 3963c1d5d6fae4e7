import ./headset { Headset }
import ./samples { flat, folding_json, fringing, headset_of, wide_json }

fn sizes(headset: Headset, tolerance: Positive, max_vertices: Int = 65536) -> List<Int> {
  lay_out(Correction.build(headset, tolerance), tolerance, max_vertices).map(ring => ring.size)
}

test "a lens that doesn't bend needs only its rim, with enough sides to keep the sliver narrow" {
  (tolerance, size) = each((1e300, 3), (455.0, 3), (449.0, 4), (0.5, 95), (0.05, 300))
  expect sizes(headset_of(flat), tolerance) == [1, size]
  expect 900.0 * (1.0 - (pi / F64(size)).cos()) <= tolerance
}

test "rings run from the center to the usable rim, and each size is a multiple of the last" {
  correction = Correction.build(fringing, 0.5)
  rings = lay_out(correction, 0.5, 65536)
  expect rings.size > 10 and rings[0].circle.view_radius == 0.0
  expect rings.last()?.circle.view_radius == correction.usable.view_radius
  for at in 1..rings.size {
    (inner, outer) = (rings[at - 1], rings[at])
    expect inner.circle.view_radius < outer.circle.view_radius and outer.first == inner.end()
    expect outer.size >= 3 and outer.size % inner.size == 0
    for color in 0..3 {
      expect inner.circle.rays[color].panel < outer.circle.rays[color].panel <= 900.0
      expect outer.circle.rays[color].view.is_near(outer.circle.view_radius, 0.005)
    }
  }
}

test "the limit may be met exactly, and never changes the layout" {
  (headset, tolerance) = each((fringing, 2.0), (headset_of(flat), 0.5), (headset_of(flat), 1000.0))
  roomy = sizes(headset, tolerance)
  expect sizes(headset, tolerance, roomy.sum()) == roomy
  expect sizes(headset, tolerance, roomy.sum() - 1) fails NoMesh.too_many_vertices(_)
}

test "a sector fans out from both ends of its inner side, and the last one closes the ring" {
  circle = Circle { view_radius: 0.0, rays: [Ray.through(flat, 0.0); 3] }
  center = Ring { circle, first: 0, size: 1 }
  inner = Ring { circle, first: 1, size: 3 }
  outer = Ring { circle, first: 4, size: 3 }
  expect sector(center, inner, 0) == [[0, 1, 2], [0, 2, 3], [0, 3, 1]]
  expect sector(inner, outer, 0) == [[1, 4, 5], [1, 5, 2]]
  expect sector(inner, Ring { ..outer, size: 6 }, 2) == [[3, 8, 9], [1, 9, 4], [3, 9, 1]]
}

test "both samples fit with room to spare" {
  text = each(wide_json, folding_json)
  (tolerance, limit) = each((0.05, 65536), (0.5, 8192))
  expect sizes(Headset.parse(text), tolerance).sum() <= limit / 2
}
