import ./comparison { compare }
import ./headset { Color, Distortion, Headset }
import ./old_lens { OldLens }
import ./samples { flat, folds_at_1000, fringing, headset_of }

data Row { color: Text, view_radius: F64, panel_radius: F64 }
Row is csv.Csv

test "the saved tables read back exactly" {
  built =
    Correction.build(Headset { ..headset_of(folds_at_1000), red: Distortion { k1: 0.2 } }, 0.05)
  rows = csv.decode<Row>(tables(built), ',')
  for at, color in ["red", "green", "blue"] {
    expect rows.filter(row => row.color == color).map(row => (row.view_radius, row.panel_radius))
      == built.channels[at].table.entries.map(entry => (entry.target, entry.ray.panel))
  }
}

test "placements run from the center to the rim, for each version" {
  described = Headset {
    ..headset_of(flat),
    green: Distortion { scale: 2.0 },
    blue: Distortion { scale: 4.0 },
  }

  text = placements(compare(Correction.build(described, 0.05)))
  lines = text.lines()
  expect lines.size == 4003
  expect lines[1] == "old,0,0,0,0,0,0" and lines[2001] == "old,900,900,450,225,0,0"
  expect lines[2002] == "new,0,0,0,0,0,0" and lines[4002] == "new,900,900,450,225,0,0"
}

data PlacementRow {
  version: Text,
  view_radius: F64,
  red: F64,
  green: F64,
  blue: F64,
  error: F64,
  fringe: F64,
}

PlacementRow is csv.Csv

test "each row has its own version's pixels, and their error and fringe" {
  built = Correction.build(fringing, 0.05)
  rows = csv.decode<PlacementRow>(placements(compare(built)), ',')
  expect rows.size == 4002
  for at, row in rows {
    target = row.view_radius
    expect row.version == if at <= 2000 { "old" } else { "new" }
    expect target.is_near(built.usable.view_radius * F64(at % 2001) / 2000.0, 1e-9)

    lit = [row.red, row.green, row.blue]
    for color in Color.all {
      if row.version == "old" {
        expect lit[Int(color)] == OldLens.inverse(fringing.curve(color), target)
      } else {
        expect lit[Int(color)] == built.channels[Int(color)].table.panel_radius(target)
      }
    }

    seen = Color.all.map(color => OldLens.forward(fringing.curve(color), lit[Int(color)]))
    expect row.error == seen.map(view => (view - target).abs()).max()
    expect row.fringe == seen.flat_map(view => seen.map(other => view - other)).max()
  }

  (old_rim, new_rim) = (rows[2000], rows[4001])
  expect old_rim.error > old_rim.fringe > 10.0 and new_rim.error <= 0.05
}

test "the saved mesh reads back exactly" {
  headset = Headset { ..fringing, center_x: 1000.25 }
  built = Mesh.build(headset, Correction.build(headset, 5.0), 5.0, 65536)
  text = mesh(built)
  expect text.starts_with(`{"vertices":[[0,0,1000.25,900,1000.25,900,1000.25,900],[`)

  saved = json.decode_strict<MeshFile>(text)
  expect saved.triangles == built.triangles
  expect saved.vertices.map(row => row.chunks(2).map(pair => (pair[0], pair[1])))
    == built.vertices.map(vertex => {
      [vertex.view, vertex.lit[0], vertex.lit[1], vertex.lit[2]].map(point => (point.x, point.y))
    })
}
