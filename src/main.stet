// lenswarp [--tolerance PIXELS] [--out FOLDER] HEADSET
import cli
import io
import json
import ./comparison { Comparison }
import ./correction { Correction, Unsolvable }
import ./exports
import ./headset { Headset }
import ./maps
import ./old_lens { Positive }
import ./report

// Builds a headset's lens correction tables, and compares them with the old inverse.
data Options {
  headset: cli.File,           // a JSON file that describes the panel and the lens
  tolerance: Positive = 0.05,  // how far from its target a pixel may be seen
  out: cli.File?,              // where to save tables.csv, placements.csv and maps.svg
}

Options is cli.Cli {
  headset as "HEADSET", tolerance as "-t --tolerance PIXELS", out as "-o --out FOLDER"
}

// A refused run saves nothing.
claim before io.make_folders(_) { Correction.build returned _ }
claim before io.save(_) { Correction.build returned _ }
claim never uses files except [files.read, io.make_folders, io.save]

// Nothing is saved over a file that was read.
claim before io.save(output) {
  every io.read(input) returned _ { io.is_same_file(output, input) returned false }
}

fn save(folder: Path, built: Correction, compared: Comparison) {
  io.make_folders(folder)
  io.save("{folder}/tables.csv", exports.tables(built))
  io.save("{folder}/placements.csv", exports.placements(compared))
  io.save("{folder}/maps.svg", maps.svg(built, compared))
}

fn run(options: Options) {
  // The tables are for the headset that was read, and the tolerance that was asked for.
  claim before Correction.build(given, tolerance) {
    tolerance == options.tolerance
      and last Headset.parse returned parsed
      and identical(parsed, given)
  }

  described = Headset.parse(io.read(options.headset.path()))
  built = Correction.build(described, options.tolerance)
  compared = comparison.compare(built)
  if options.out is some(folder) { save(folder.path(), built, compared) }
  io.write_stdout(report.summary(built, compared, options.tolerance))
}

fn main() -> u8 {
  options = cli.read<Options>("lenswarp") catch e { return cli.report(e) }
  run(options) catch failure {
    return match failure {
      Unsolvable(e) => io.report(
        1,
        "lenswarp: the {e.color.name} curve can't be solved to this tolerance in 64-bit floats",
      )
      json.Error(e) => io.report(2, "lenswarp: {options.headset}: {e}")
      io.Error(e) => io.report(2, "lenswarp: {e}")
    }
  }

  0
}
