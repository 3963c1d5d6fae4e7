// lenswarp [--tolerance PIXELS] [--out FOLDER [--decimals N]] [--mesh FILE [--max-vertices N]]
//   HEADSET
import cli
import file_details
import io
import json
import ./comparison { Comparison }
import ./correction { Correction, Unsolvable }
import ./destinations
import ./exports
import ./headset { Headset }
import ./lookup { Decimals }
import ./maps
import ./mesh { Mesh }
import ./old_lens { Positive }
import ./report
import ./rings { NoMesh }
import ./rounding { RoundedTables, TooFewDecimals }

type VertexLimit = Int where 4 <= it <= 1_000_000
const default_max_vertices = 65536

// Builds a headset's lens correction tables, and compares them with the old inverse.
data Options {
  headset: cli.File,           // a JSON file that describes the panel and the lens
  tolerance: Positive = 0.05,  // how far from its target a pixel may be seen
  out: cli.File?,              // where to save tables.csv, placements.csv and maps.svg
  decimals: Decimals?,         // round tables.csv to N digits after the point
  mesh: cli.File?,             // where to save a warp mesh, as JSON
  max_vertices: VertexLimit?,  // the most that the mesh may have, 65536 by default
}
  where decimals is none or out is not none, "--decimals needs --out",
    max_vertices is none or mesh is not none, "--max-vertices needs --mesh"

Options is cli.Cli {
  headset as "HEADSET",
  tolerance as "-t --tolerance PIXELS",
  out as "-o --out FOLDER",
  decimals as "--decimals N",
  mesh as "--mesh FILE",
  max_vertices as "--max-vertices N"
}

// Nothing is saved until the tables are built.
claim before io.make_folders(_) { Correction.build returned _ }
claim before io.save(_) { Correction.build returned _ }

claim never uses files except [
  io.read,
  io.is_same_file,
  io.is_within,
  file_details.resolve_link,
  io.make_folders,
  io.lock,
  destinations.check_can_save,
  destinations.rehearse_save,
  destinations.would_lose_non_mesh,
  io.save,
]

// Nothing is saved over a file that was read.
claim before io.save(output) {
  every io.read(input) returned _ { io.is_same_file(output, input) returned false }
}

// Nor is anything saved over another output of the same run.
claim before io.save(output) {
  every io.save(earlier) returned _ { is_same_output(earlier, output) returned false }
}

// Every destination is checked before any file is saved.
claim before io.save(output) { destinations.check_can_save(output) returned _ }
claim before destinations.check_can_save(_) { io.save never called }
claim before destinations.rehearse_save(_) { io.save never called }

table Clash        | message: LogLine {
  out_and_headset  | "--out would replace the headset file"
  out_and_out      | "two files of --out are the same file"
  mesh_and_headset | "--mesh would replace the headset file"
  mesh_and_out     | "--mesh would replace a file of --out"
  mesh_and_other   | "--mesh would replace a file that isn't a mesh"
}

data MeshOutput { file: Path, mesh: Mesh }

fn MeshOutput.check_path(self, headset_file: Path) {
  if io.is_same_file(@file, headset_file) { fail Clash.mesh_and_headset }
  destinations.check_can_save(@file)
}

// This is apart from `check_path` because every other refusal has to come first.
fn MeshOutput.check_contents(self) {
  if destinations.would_lose_non_mesh(@file) { fail Clash.mesh_and_other }
}

fn MeshOutput.save(self) { io.save(@file, exports.mesh(@mesh)) }

// Unlike `io.is_same_file`, this also holds for a file that has yet to be saved, even through a
// link.
fn is_same_output(first: Path, second: Path) -> Bool {
  if io.is_same_file(first, second) { return true }

  // The targets are only compared. Without `any_links`, an --out that ends in /. would be refused.
  first_target = file_details.resolve_link(first.any_links())
  second_target = file_details.resolve_link(second.any_links())
  io.is_within(first_target, second_target) and io.is_within(second_target, first_target)
}

fn save(
  folder: Path,
  headset_file: Path,
  built: Correction,
  rounded: RoundedTables?,
  compared: Comparison,
  mesh_output: MeshOutput?,
) {
  tables_file: Path = "{folder}/tables.csv"
  placements_file: Path = "{folder}/placements.csv"
  maps_file: Path = "{folder}/maps.svg"
  out_files = [tables_file, placements_file, maps_file]

  // The folder comes first, since where a path leads can depend on it.
  io.make_folders(folder)

  // Runs take turns from here to the last save. Locking the folder itself needs no extra file, and
  // a run that's killed loses its lock.
  _turn = io.lock(folder)

  replaces_headset = io.is_same_file(tables_file, headset_file)
    or io.is_same_file(placements_file, headset_file)
    or io.is_same_file(maps_file, headset_file)
  if replaces_headset { fail Clash.out_and_headset }

  if mesh_output is some(output) {
    if out_files.any(file => is_same_output(output.file, file)) { fail Clash.mesh_and_out }
    output.check_path(headset_file)
  }

  for file in out_files { destinations.check_can_save(file) }
  shares_file = is_same_output(tables_file, placements_file)
    or is_same_output(tables_file, maps_file)
    or is_same_output(placements_file, maps_file)
  if shares_file { fail Clash.out_and_out }
  if mesh_output is some(output) { output.check_contents() }

  // This finishes what `check_can_save` leaves out for a file with hard links.
  for file in out_files { destinations.rehearse_save(file) }

  // The mesh is saved before the others, since a device may only refuse it as it's written.
  if mesh_output is some(output) { output.save() }
  io.save(tables_file, exports.tables(built, rounded))
  io.save(placements_file, exports.placements(compared))
  io.save(maps_file, maps.svg(built, compared))
}

spec fn has_locked(out: cli.File?) -> Bool {
  if out is some(folder) { io.lock(folder.path()) returned _ }
}

fn run(options: Options) {
  // The tables are for the headset that was read, and the tolerance that was asked for.
  claim before Correction.build(given, tolerance) {
    tolerance == options.tolerance
      and last Headset.parse returned parsed
      and identical(parsed, given)
  }

  // So is the mesh, and nothing is saved until it's built too.
  claim before Mesh.build(given, correction, tolerance, limit) {
    tolerance == options.tolerance
      and limit == (options.max_vertices else 65536)
      and (last Headset.parse returned parsed and identical(parsed, given))
      and (last Correction.build returned tables and identical(tables, correction))
  }

  claim before io.save(_) {
    if options.mesh is not none { Mesh.build returned _ }
  }

  // With --decimals, nothing is saved until this run's tables have been rounded without damage.
  claim before RoundedTables.build(given, correction, decimals) {
    options.decimals == decimals
      and (last Headset.parse returned parsed and identical(parsed, given))
      and (last Correction.build returned tables and identical(tables, correction))
  }

  claim before io.save(_) {
    if options.decimals is not none { RoundedTables.build returned _ }
  }

  // With --mesh, nothing is saved until its file is known to hold nothing but a mesh.
  claim before io.save(_) {
    if options.mesh is some(file) { destinations.would_lose_non_mesh(file.path()) returned false }
  }

  // With --out, no destination is checked or saved to until this run has locked the folder.
  claim before destinations.check_can_save(_) { has_locked(options.out) }
  claim before io.save(_) { has_locked(options.out) }

  // A run that's refused for a clash has saved nothing.
  claim if fails Clash(_) { io.save never called }

  headset_file = options.headset.path()
  described = Headset.parse(io.read(headset_file))
  built = Correction.build(described, options.tolerance)
  rounded = options.decimals.map(decimals => RoundedTables.build(described, built, decimals))
  compared = comparison.compare(built)
  mesh_output: MeshOutput? = if options.mesh is some(file) {
    limit = options.max_vertices else default_max_vertices
    MeshOutput { file: file.path(), mesh: Mesh.build(described, built, options.tolerance, limit) }
  } else {
    none
  }

  if options.out is some(folder) {
    save(folder.path(), headset_file, built, rounded, compared, mesh_output)
  } else if mesh_output is some(output) {
    output.check_path(headset_file)
    output.check_contents()
    output.save()
  }

  io.write_stdout(report.summary(built, compared, options.tolerance))
}

fn main() -> u8 {
  options = cli.read<Options>("lenswarp") catch e { return cli.report(e) }
  run(options) catch failure {
    return match failure {
      Unsolvable(e) => io.report(
        1,
        "lenswarp: the {e.color.name} curve can't be solved to this tolerance in 64-bit floats",
      )
      TooFewDecimals(e) => io.report(
        1,
        "lenswarp: --decimals {e.decimals} is too few: the {e.color.name} table {e.damage.message}",
      )
      NoMesh(:too_many_vertices(limit)) =>
        io.report(1, "lenswarp: the mesh needs more than {limit} vertices at this tolerance")
      NoMesh(:beyond_precision) => io.report(1, "lenswarp: 64-bit floats can't hold this mesh")
      Clash(clash) => io.report(2, "lenswarp: {clash.message}")
      json.Error(e) => io.report(2, "lenswarp: {options.headset}: {e}")
      io.Error(e) => io.report(2, "lenswarp: {e}")
    }
  }

  0
}
