// lenswarp [--tolerance PIXELS] [--out FOLDER [--decimals N]] [--mesh FILE [--max-vertices N]]
//   HEADSET
import cli
import file_details
import io
import json
import ./comparison
import ./correction { Correction, Unsolvable }
import ./destinations { Clash }
import ./headset { Headset }
import ./mesh { Mesh }
import ./old_lens { Positive }
import ./report
import ./rings { NoMesh }
import ./rounding { Decimals, RoundedTables, TooFewDecimals }
import ./saving { MeshOutput, Results }

type VertexLimit = Int where 4 <= it <= 1_000_000
const default_max_vertices = 65536

// Builds a headset's lens correction tables, and compares them with the old inverse.
data Options {
  headset: cli.File,           // a JSON file that describes the panel and the lens
  tolerance: Positive = 0.05,  // how far from its target a pixel may be seen
  out: cli.File?,              // where to save tables.csv, placements.csv and maps.svg
  decimals: Decimals?,         // round tables.csv to N digits after the point
  mesh: cli.File?,             // where to save a warp mesh, as JSON
  max_vertices: VertexLimit?,  // the most that the mesh may have, 65536 by default
}
  where decimals is none or out is not none, "--decimals needs --out",
    max_vertices is none or mesh is not none, "--max-vertices needs --mesh"

Options is cli.Cli {
  headset as "HEADSET",
  tolerance as "-t --tolerance PIXELS",
  out as "-o --out FOLDER",
  decimals as "--decimals N",
  mesh as "--mesh FILE",
  max_vertices as "--max-vertices N"
}

// Nothing is saved until the tables are built.
claim before io.make_folders(_) { Correction.build returned _ }
claim before io.save(_) { Correction.build returned _ }

claim never uses files except [
  io.read,
  io.is_same_file,
  io.is_within,
  file_details.resolve_link,
  io.make_folders,
  io.lock,
  destinations.check_save_partly,
  destinations.check_save_fully,
  destinations.would_lose_non_mesh,
  io.save,
]

// Nothing is saved over a file that was read.
claim before io.save(output) {
  every io.read(input) returned _ { io.is_same_file(output, input) returned false }
}

// Nor is anything saved over another output of the same run.
claim before io.save(output) {
  every io.save(earlier) returned _ { destinations.is_same_output(earlier, output) returned false }
}

// Every destination is checked before any file is saved.
claim before io.save(output) { destinations.check_save_partly(output) returned _ }
claim before destinations.check_save_partly(_) { io.save never called }
claim before destinations.check_save_fully(_) { io.save never called }

spec fn has_locked(out: cli.File?) -> Bool {
  if out is some(folder) { io.lock(folder.path()) returned _ }
}

fn run(options: Options) {
  // The tables are for the headset that was read, and the tolerance that was asked for.
  claim before Correction.build(given, tolerance) {
    tolerance == options.tolerance
      and last Headset.parse returned parsed
      and identical(parsed, given)
  }

  // So is the mesh, and nothing is saved until it's built too.
  claim before Mesh.build(given, correction, tolerance, limit) {
    tolerance == options.tolerance
      and limit == (options.max_vertices else 65536)
      and (last Headset.parse returned parsed and identical(parsed, given))
      and (last Correction.build returned tables and identical(tables, correction))
  }

  claim before io.save(_) {
    if options.mesh is not none { Mesh.build returned _ }
  }

  // With --decimals, nothing is saved until this run's tables have been rounded without damage.
  claim before RoundedTables.build(given, correction, decimals) {
    options.decimals == decimals
      and (last Headset.parse returned parsed and identical(parsed, given))
      and (last Correction.build returned tables and identical(tables, correction))
  }

  claim before io.save(_) {
    if options.decimals is not none { RoundedTables.build returned _ }
  }

  // With --mesh, nothing is saved until its file is known to hold nothing but a mesh.
  claim before io.save(_) {
    if options.mesh is some(file) { destinations.would_lose_non_mesh(file.path()) returned false }
  }

  // With --out, no destination is checked or saved to until this run has locked the folder.
  claim before destinations.check_save_partly(_) { has_locked(options.out) }
  claim before io.save(_) { has_locked(options.out) }

  // A run that's refused for a clash has saved nothing.
  claim if fails Clash(_) { io.save never called }

  headset_file = options.headset.path()
  described = Headset.parse(io.read(headset_file))
  built = Correction.build(described, options.tolerance)
  rounded = options.decimals.map(decimals => RoundedTables.build(described, built, decimals))
  compared = comparison.compare(built)
  mesh_output = options.mesh.map(file => {
    limit = options.max_vertices else default_max_vertices
    MeshOutput { file: file.path(), mesh: Mesh.build(described, built, options.tolerance, limit) }
  })

  results = Results { correction: built, rounded, comparison: compared }
  saving.save(results, options.out?.path(), mesh_output, headset_file)
  io.write_stdout(report.summary(results.correction, results.comparison, options.tolerance))
}

fn main() -> u8 {
  options = cli.read<Options>("lenswarp") catch e { return cli.report(e) }
  run(options) catch failure {
    return match failure {
      Unsolvable(e) => io.report(
        1,
        "lenswarp: the {e.color.name} curve can't be solved to this tolerance in 64-bit floats",
      )
      TooFewDecimals(e) => io.report(
        1,
        "lenswarp: --decimals {e.decimals} is too few: the {e.color.name} table {e.damage.message}",
      )
      NoMesh(:too_many_vertices(limit)) =>
        io.report(1, "lenswarp: the mesh needs more than {limit} vertices at this tolerance")
      NoMesh(:beyond_precision) => io.report(1, "lenswarp: 64-bit floats can't hold this mesh")
      Clash(clash) => io.report(2, "lenswarp: {clash.message}")
      json.Error(e) => io.report(2, "lenswarp: {options.headset}: {e}")
      io.Error(e) => io.report(2, "lenswarp: {e}")
    }
  }

  0
}
