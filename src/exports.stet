// The CSV and JSON files. Numbers keep all their digits, since rounding could make two entries
// equal, or flip a triangle. The exception is `RoundedTables`, which have been checked for that.
import csv
import json { Json }
import ./comparison { Comparison, Flaw, Version }
import ./correction { Correction }
import ./mesh { Mesh }
import ./rounding { Decimals, RoundedTables }

pub fn tables(correction: Correction, rounded: RoundedTables? = none) -> Text {
  var writer = csv.Writer.for_programs(',', :lf)
  writer.write_row(["color", "view_radius", "panel_radius"])
  for at, channel in correction.channels {
    table = if rounded is some(all) { all.tables[at] } else { channel.table }
    for entry in table.entries {
      writer.write_cell(channel.color.name)
      for radius in [entry.target, entry.ray.panel] {
        writer.write_cell(radius_cell(radius, rounded?.decimals))
      }

      writer.end_row()
    }
  }

  writer.take_text()
}

fn radius_cell(radius: F64, decimals: Decimals?) -> Text {
  if decimals is some(places) { radius.to_fixed(places) } else { "{radius}" }
}

// Each color's column has the panel radius that the version lights.
pub fn placements(comparison: Comparison) -> Text {
  var writer = csv.Writer.for_programs(',', :lf)
  writer.write_row(["version", "view_radius", "red", "green", "blue", "error", "fringe"])
  for version in Version.all {
    for placement in comparison.survey(version).placements {
      writer.write_cell(version.name)
      writer.write_cell("{placement.target}")
      for ray in placement.rays { writer.write_cell("{ray.panel}") }
      for flaw in Flaw.all { writer.write_cell("{placement.measure(flaw)}") }
      writer.end_row()
    }
  }

  writer.take_text()
}

data MeshFile is Json { vertices: List<[F64; 8]>, triangles: List<[Int; 3]> }

pub fn mesh(built: Mesh) -> Text {
  vertices = built.vertices.map(vertex => {
    [red, green, blue] = vertex.lit
    [vertex.view.x, vertex.view.y, red.x, red.y, green.x, green.y, blue.x, blue.y]
  })

  json.encode(MeshFile { vertices, triangles: built.triangles }) + "\n"
}
