// Lays the mesh out in rings around the lens's center, each as far out as the tolerance allows.
//
// A ring's size is a multiple of the size of the ring inside it. So it has a vertex straight out
// from each of that ring's, and no triangle between them can flip, however close together they are.
// It also makes the sectors between two rings all alike, so trying one is enough.
import math { pi, tau }
import vectors { Vec2 }
import ./correction { Channel, Correction }
import ./old_lens { Positive, Ray }
import ./solver
import ./triangles { Point }
import ./triples

// To be seen at `view`, red, green and blue are lit at these offsets from the lens's center.
pub data RingVertex { view: Point, offsets: [Point; 3] }

// The rays of red, green and blue that are seen at `view_radius`.
pub data Circle { view_radius: F64, rays: [Ray; 3] }

// Evenly spaced vertices on a circle, numbered from `first`. The center is a ring of one.
pub data Ring { circle: Circle, first: Int, size: RingSize }
pub type RingSize = Int where it >= 1

pub type NoMesh = too_many_vertices(limit: Int) | beyond_precision

// The layout uses this share of the tolerance. The rest is for rounding, which differs by sector.
const layout_share = 0.99

// A ring's own sides may use this share of that, which leaves room to get to the next ring.
const side_share = 0.75

// Vertices are solved to this share of the tolerance, or of the usable radius if that's smaller.
const vertex_share = 0.01

// A ring may fall short of how far it could be from the last one by this share.
const gap_precision = 1.0 / 64.0

pub spec fn are_numbered_in_order(rings: [Ring]) -> Bool {
  rings.size >= 1
    and rings[0].first == 0
    and rings[0].size == 1
    and every at in 1..rings.size { rings[at].first == rings[at - 1].first + rings[at - 1].size }
}

// Returns the rings from the center to the usable rim.
pub fn lay_out(correction: Correction, tolerance: Positive, max_vertices: Int) -> List<Ring> {
  claim if succeeds { are_numbered_in_order(result) }
  claim if succeeds { result[result.size - 1].end() <= max_vertices }
  claim if succeeds {
    result[result.size - 1].circle.view_radius == correction.usable.view_radius
  }

  radius = correction.usable.view_radius
  planner = Planner {
    channels: correction.channels,
    allowed: tolerance * layout_share,
    precision: min(tolerance, radius) * vertex_share,
  }

  least_rim_size = rim_size(radius, planner.allowed).to_int(3, max_vertices)
    else fail NoMesh.too_many_vertices(max_vertices)
  center_rays = triples.map([0, 1, 2], at => correction.channels[at].table.entries[0].ray)
  center = Circle { view_radius: 0.0, rays: center_rays }
  limits = triples.map([0, 1, 2], at => outermost_ray(correction.channels[at]))
  rim = planner.solve(radius, center, limits)

  var rings: List<Ring> = [Ring { circle: center, first: 0, size: 1 }]
  loop {
    inner = rings[rings.size - 1]
    if inner.end() > max_vertices { fail NoMesh.too_many_vertices(max_vertices) }
    if inner.circle.view_radius == radius { return rings }
    rings.push(planner.fit(inner, rim, least_rim_size) else planner.farthest_ring(inner, rim))
  }
}

// Returns the fewest sides that a polygon in a circle can have, and leave no wider a sliver.
fn rim_size(radius: F64, sliver: F64) -> F64 {
  // With n sides, the sliver is 2 radius sin²(π / 2n) wide.
  if sliver >= radius / 2.0 { return 3.0 }
  (pi / 2.0 / (sliver / radius / 2.0).sqrt().asin()).ceil()
}

// The panel's edge or the fold, whichever comes first.
fn outermost_ray(channel: Channel) -> Ray {
  end = channel.table.last().ray
  if channel.edge.panel < end.panel { channel.edge } else { end }
}

// The number after the ring's last vertex.
pub fn Ring.end(self) -> Int { @first + @size }

pub fn Ring.vertex(self, number: Int) -> RingVertex {
  angle = tau * (F64(number - @first) / F64(@size))
  direction = Vec2 { x: angle.cos(), y: angle.sin() }
  offsets = triples.map(@circle.rays, ray => direction.scale(ray.panel))
  RingVertex { view: direction.scale(@circle.view_radius), offsets }
}

// Returns the triangles between one side of `inner` and the sides of `outer` that face it.
pub fn sector(inner: Ring, outer: Ring, side: Int) -> List<[Int; 3]> {
  (left, right) = (inner.number(side), inner.number(side + 1))
  facing = outer.size / inner.size
  (start, half) = (side * facing, facing.ceil_div(2))
  var corners = List.filled_by(facing, step => {
    apex = if step < half { left } else { right }
    [apex, outer.number(start + step), outer.number(start + step + 1)]
  })

  if inner.size > 1 { corners.push([left, outer.number(start + half), right]) }
  corners
}

fn Ring.number(self, position: Int) -> Int { @first + position % @size }

data Planner { channels: [Channel], allowed: Positive, precision: F64 }

// Returns the circle at `view_radius`, which is lit between `inner` and `outer`.
fn Planner.solve(self, view_radius: F64, inner: Circle, outer: [Ray; 3]) -> Circle {
  rays = triples.map([0, 1, 2], at => {
    solver.solve(@channels[at].curve, view_radius, inner.rays[at], outer[at], @precision)
      else fail NoMesh.beyond_precision
  })

  Circle { view_radius, rays }
}

fn Planner.farthest_ring(self, inner: Ring, rim: Circle) -> Ring {
  claim if succeeds { result.first == inner.first + inner.size }

  var low = inner.circle.view_radius, high = rim.view_radius
  var farthest: Ring? = none
  while high - low > (low - inner.circle.view_radius) * gap_precision {
    invariant if farthest is some(found) { found.first == inner.first + inner.size }

    middle = low + (high - low) / 2.0
    if not (low < middle < high) { break }
    if @fit(inner, @solve(middle, inner.circle, rim.rays), 3) is some(ring) {
      low = middle
      farthest = ring
    } else {
      high = middle
    }
  }

  farthest else fail NoMesh.beyond_precision
}

// Returns a ring on `circle` of the least size that can follow `inner`, or twice that if its own
// sides need it. Returns none if the circle is too far out to keep to the tolerance.
fn Planner.fit(self, inner: Ring, circle: Circle, least_size: Int) -> Ring? {
  var ring = Ring { circle, first: inner.end(), size: least_size.round_up(inner.size) }
  if not @has_short_sides(ring) { ring.size *= 2 }
  if @has_short_sides(ring) and @can_join(inner, ring) { ring } else { none }
}

fn Planner.has_short_sides(self, ring: Ring) -> Bool {
  // The sides are all alike, so the first stands for them. The bound on the error takes a triangle,
  // and one with a repeated corner is just that side.
  side = triples.map([0, 1, 1], position => ring.vertex(ring.number(position)))
  @is_seen_within(side, @allowed * side_share)
}

fn Planner.can_join(self, inner: Ring, outer: Ring) -> Bool {
  sector(inner, outer, 0).all(numbers => {
    corners = triples.map(numbers, number => {
      if number < outer.first { inner.vertex(number) } else { outer.vertex(number) }
    })

    @is_seen_within(corners, @allowed)
  })
}

fn Planner.is_seen_within(self, corners: [RingVertex; 3], allowed: Positive) -> Bool {
  view = triples.map(corners, corner => corner.view)
  [0, 1, 2].all(at => {
    offsets = triples.map(corners, corner => corner.offsets[at])
    triangles.is_seen_within(@channels[at].curve, offsets, view, allowed)
  })
}
