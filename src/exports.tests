import ./comparison { compare }
import ./headset { Distortion, Headset }
import ./samples { flat, folding, headset_of }

data Row { color: Text, view_radius: F64, panel_radius: F64 }
Row is csv.Csv

test "the saved tables read back exactly" {
  built = Correction.build(Headset { ..headset_of(folding), red: Distortion { k1: 0.2 } }, 0.05)
  rows = csv.decode<Row>(tables(built), ',')
  for at, color in ["red", "green", "blue"] {
    expect rows.filter(row => row.color == color).map(row => (row.view_radius, row.panel_radius))
      == built.channels[at].table.entries.map(entry => (entry.target, entry.ray.panel))
  }
}

test "placements run from the center to the rim, for each version" {
  described = Headset {
    ..headset_of(flat),
    green: Distortion { scale: 2.0 },
    blue: Distortion { scale: 4.0 },
  }

  text = placements(compare(Correction.build(described, 0.05)))
  lines = text.lines()
  expect lines.size == 4003
  expect lines[1] == "old,0,0,0,0,0,0" and lines[2001] == "old,900,900,450,225,0,0"
  expect lines[2002] == "new,0,0,0,0,0,0" and lines[4002] == "new,900,900,450,225,0,0"
}
