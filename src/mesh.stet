// The warp mesh that a renderer draws. The rings propose it, and it's kept only if its numbers,
// just as they'll be saved, pass the checks here.
import arrays
import ./correction { Channel, Correction }
import ./headset { Headset }
import ./old_lens { Positive }
import ./rings { NoMesh, Vertex }
import ./triangles { Point, is_seen_within, is_unflipped }

// Its lit points are measured from the panel's top left corner.
pub type Mesh { pub readonly vertices: List<Vertex>, pub readonly triangles: List<[Int; 3]> }

pub fn Mesh.build(
  headset: Headset,
  correction: Correction,
  tolerance: Positive,
  max_vertices: Int,
) -> Mesh {
  center = headset.center()
  layout = rings.lay_out(correction, tolerance, max_vertices)
  var mesh = Mesh { vertices: [Vertex { view: Point.zero(), lit: [center; 3] }], triangles: [] }
  for at in 1..layout.size {
    (inner, outer) = (layout[at - 1], layout[at])
    for number in outer.first..outer.end() {
      Vertex { view, lit } = outer.vertex(number)
      mesh.vertices.push(Vertex { view, lit: arrays.map(lit, offset => center + offset) })
    }

    for side in 0..inner.size { mesh.triangles.append(rings.sector(inner, outer, side)) }
  }

  if not mesh.is_sound(headset, correction, tolerance) { fail NoMesh.beyond_precision }
  mesh
}

fn Mesh.is_sound(self, headset: Headset, correction: Correction, tolerance: Positive) -> Bool {
  correction.channels.all(channel => {
    @vertices.all(vertex => can_light(headset, channel, vertex.lit[Int(channel.color)]))
      and @triangles.all(triangle => @can_draw(triangle, headset.center(), channel, tolerance))
  })
}

// The panel and the disc inside a fold are convex, so a triangle stays in them if its corners do.
fn can_light(headset: Headset, channel: Channel, point: Point) -> Bool {
  offset = point - headset.center()
  0.0 <= point.x <= F64(headset.width)
    and 0.0 <= point.y <= F64(headset.height)
    and (if channel.fold is some(fold) { offset.x.hypot(offset.y) <= fold.panel } else { true })
}

fn Mesh.can_draw(
  self,
  triangle: [Int; 3],
  center: Point,
  channel: Channel,
  tolerance: Positive,
) -> Bool {
  view = arrays.map(triangle, number => @vertices[number].view)
  lit = arrays.map(triangle, number => @vertices[number].lit[Int(channel.color)])
  is_unflipped(view)
    and is_unflipped(lit)
    and is_seen_within(channel.curve, arrays.map(lit, point => point - center), view, tolerance)
}
