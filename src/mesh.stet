// The warp mesh that a renderer draws. The rings propose it, and it's kept only if its numbers,
// just as they'll be saved, pass the checks here.
import ./correction { Channel, Correction }
import ./headset { Headset }
import ./old_lens { Positive }
import ./rings { NoMesh, RingVertex }
import ./triangles { Point, is_seen_within, is_unflipped, turn }
import ./triples

// To be seen at `view`, red, green and blue are lit at these points, which are measured from the
// panel's top left corner.
pub data Vertex { view: Point, lit: [Point; 3] }

pub type Mesh { pub readonly vertices: List<Vertex>, pub readonly triangles: List<[Int; 3]> }

// The rules in NOTES.md, for one color. They're written out, so they don't share a slip with the
// check, except for `is_seen_within`, which is only tested.
pub spec fn Mesh.suits(self, headset: Headset, channel: Channel, tolerance: Positive) -> Bool {
  (color, center) = (Int(channel.color), headset.center())
  (every vertex in @vertices { is_lightable(headset, channel, vertex.lit[color]) })
    and every triangle in @triangles { @is_drawable(triangle, center, channel, tolerance) }
}

pub spec fn is_lightable(headset: Headset, channel: Channel, point: Point) -> Bool {
  radius = (point.x - headset.center().x).hypot(point.y - headset.center().y)
  0.0 <= point.x <= F64(headset.width)
    and 0.0 <= point.y <= F64(headset.height)
    and (if channel.fold is some(fold) { radius <= fold.panel })
}

pub spec fn Mesh.is_drawable(
  self,
  triangle: [Int; 3],
  center: Point,
  channel: Channel,
  tolerance: Positive,
) -> Bool {
  if not (every number in triangle { 0 <= number < @vertices.size }) { return false }

  (a, b, c) = (@vertices[triangle[0]], @vertices[triangle[1]], @vertices[triangle[2]])
  color = Int(channel.color)
  offsets = [a.lit[color] - center, b.lit[color] - center, c.lit[color] - center]
  turn(a.view, b.view, c.view) > 0.0
    and turn(a.lit[color], b.lit[color], c.lit[color]) > 0.0
    and is_seen_within(channel.curve, offsets, [a.view, b.view, c.view], tolerance)
}

pub fn Mesh.build(
  headset: Headset,
  correction: Correction,
  tolerance: Positive,
  max_vertices: Int,
) -> Mesh {
  proved require every channel in correction.channels { channel.belongs_to(headset) }
  claim if succeeds { 1 <= result.vertices.size <= max_vertices }
  claim if succeeds {
    result.vertices[0].view == Point.zero()
      and every point in result.vertices[0].lit { point == headset.center() }
  }

  claim if succeeds {
    every channel in correction.channels { result.suits(headset, channel, tolerance) }
  }

  center = headset.center()
  layout = rings.lay_out(correction, tolerance, max_vertices)
  var mesh = Mesh { vertices: [Vertex { view: Point.zero(), lit: [center; 3] }], triangles: [] }
  for at in 1..layout.size {
    invariant mesh.vertices.size == layout[at - 1].end()

    (inner, outer) = (layout[at - 1], layout[at])
    for number in outer.first..outer.end() {
      RingVertex { view, offsets } = outer.vertex(number)
      mesh.vertices.push(Vertex { view, lit: triples.map(offsets, offset => center + offset) })
    }

    for side in 0..inner.size { mesh.triangles.append(rings.sector(inner, outer, side)) }
  }

  if not mesh.is_sound(headset, correction, tolerance) { fail NoMesh.beyond_precision }
  mesh
}

fn Mesh.is_sound(self, headset: Headset, correction: Correction, tolerance: Positive) -> Bool {
  claim if result {
    every channel in correction.channels { @suits(headset, channel, tolerance) }
  }

  correction.channels.all(channel => {
    @vertices.all(vertex => can_light(headset, channel, vertex.lit[Int(channel.color)]))
      and @triangles.all(triangle => @can_draw(triangle, headset.center(), channel, tolerance))
  })
}

// The panel and the disc inside a fold are convex, so a triangle stays in them if its corners do.
fn can_light(headset: Headset, channel: Channel, point: Point) -> Bool {
  claim if result { is_lightable(headset, channel, point) }

  offset = point - headset.center()
  0.0 <= point.x <= F64(headset.width)
    and 0.0 <= point.y <= F64(headset.height)
    and (if channel.fold is some(fold) { offset.x.hypot(offset.y) <= fold.panel } else { true })
}

fn Mesh.can_draw(
  self,
  triangle: [Int; 3],
  center: Point,
  channel: Channel,
  tolerance: Positive,
) -> Bool {
  claim if result { @is_drawable(triangle, center, channel, tolerance) }

  (a, b, c) = (@vertices[triangle[0]], @vertices[triangle[1]], @vertices[triangle[2]])
  at = Int(channel.color)
  view = [a.view, b.view, c.view]
  offsets = [a.lit[at] - center, b.lit[at] - center, c.lit[at] - center]
  is_unflipped(view)
    and is_unflipped([a.lit[at], b.lit[at], c.lit[at]])
    and is_seen_within(channel.curve, offsets, view, tolerance)
}
