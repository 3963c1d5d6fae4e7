// lenswarp [--tolerance PIXELS] [--out FOLDER] HEADSET
import cli
import io
import json
import ./comparison { Comparison }
import ./correction { Correction, Unsolvable }
import ./exports
import ./headset { Headset }
import ./maps
import ./old_lens { Positive }
import ./report

// Builds a headset's lens correction tables, and compares them with the old inverse.
data Options {
  headset: cli.File,           // a JSON file that describes the panel and the lens
  tolerance: Positive = 0.05,  // how far from its target a pixel may be seen
  out: cli.File?,              // where to save tables.csv, placements.csv and maps.svg
}

Options is cli.Cli {
  headset as "HEADSET", tolerance as "-t --tolerance PIXELS", out as "-o --out FOLDER"
}

// Nothing is saved until the tables are built.
claim before io.make_folders(_) { Correction.build returned _ }
claim before io.save(_) { Correction.build returned _ }
claim never uses files except [io.read, io.is_same_file, io.make_folders, io.save]

// Nothing is saved over a file that was read.
claim before io.save(output) {
  every io.read(input) returned _ { io.is_same_file(output, input) returned false }
}

data ReplacesHeadset {}

fn save(folder: Path, headset_file: Path, built: Correction, compared: Comparison) {
  tables_file: Path = "{folder}/tables.csv"
  placements_file: Path = "{folder}/placements.csv"
  maps_file: Path = "{folder}/maps.svg"

  io.make_folders(folder)
  replaces_headset = io.is_same_file(tables_file, headset_file)
    or io.is_same_file(placements_file, headset_file)
    or io.is_same_file(maps_file, headset_file)
  if replaces_headset { fail ReplacesHeadset {} }

  io.save(tables_file, exports.tables(built))
  io.save(placements_file, exports.placements(compared))
  io.save(maps_file, maps.svg(built, compared))
}

fn run(options: Options) {
  // The tables are for the headset that was read, and the tolerance that was asked for.
  claim before Correction.build(given, tolerance) {
    tolerance == options.tolerance
      and last Headset.parse returned parsed
      and identical(parsed, given)
  }

  headset_file = options.headset.path()
  described = Headset.parse(io.read(headset_file))
  built = Correction.build(described, options.tolerance)
  compared = comparison.compare(built)
  if options.out is some(folder) { save(folder.path(), headset_file, built, compared) }
  io.write_stdout(report.summary(built, compared, options.tolerance))
}

fn main() -> u8 {
  options = cli.read<Options>("lenswarp") catch e { return cli.report(e) }
  run(options) catch failure {
    return match failure {
      Unsolvable(e) => io.report(
        1,
        "lenswarp: the {e.color.name} curve can't be solved to this tolerance in 64-bit floats",
      )
      ReplacesHeadset(_) => io.report(2, "lenswarp: --out would replace the headset file")
      json.Error(e) => io.report(2, "lenswarp: {options.headset}: {e}")
      io.Error(e) => io.report(2, "lenswarp: {e}")
    }
  }

  0
}
