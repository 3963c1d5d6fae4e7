// The CSV and JSON files. Numbers keep all their digits, since rounding could make two entries
// equal, or flip a triangle.
import csv
import json { Json }
import ./comparison { Comparison, Flaw, Version }
import ./correction { Correction }
import ./mesh { Mesh }

pub fn tables(correction: Correction) -> Text {
  var writer = csv.Writer.for_programs(',', :lf)
  writer.write_row(["color", "view_radius", "panel_radius"])
  for channel in correction.channels {
    for entry in channel.table.entries {
      writer.write_row([channel.color.name, "{entry.target}", "{entry.ray.panel}"])
    }
  }

  writer.take_text()
}

// Each color's column has the panel radius that the version lights.
pub fn placements(comparison: Comparison) -> Text {
  var writer = csv.Writer.for_programs(',', :lf)
  writer.write_row(["version", "view_radius", "red", "green", "blue", "error", "fringe"])
  for version in Version.all {
    for placement in comparison.survey(version).placements {
      writer.write_cell(version.name)
      writer.write_cell("{placement.target}")
      for ray in placement.rays { writer.write_cell("{ray.panel}") }
      for flaw in Flaw.all { writer.write_cell("{placement.measure(flaw)}") }
      writer.end_row()
    }
  }

  writer.take_text()
}

data MeshFile is Json { vertices: List<[F64; 8]>, triangles: List<[Int; 3]> }

pub fn mesh(built: Mesh) -> Text {
  vertices = built.vertices.map(vertex => {
    [red, green, blue] = vertex.lit
    [vertex.view.x, vertex.view.y, red.x, red.y, green.x, green.y, blue.x, blue.y]
  })

  json.encode(MeshFile { vertices, triangles: built.triangles }) + "\n"
}
