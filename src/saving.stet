// Saves the files of --out and --mesh, once all their destinations have been checked.
import io
import ./comparison { Comparison }
import ./correction { Correction }
import ./destinations
import ./exports
import ./maps
import ./mesh { Mesh }
import ./rounding { RoundedTables }

// What the files of --out are made from.
pub data Results { correction: Correction, rounded: RoundedTables?, comparison: Comparison }

pub data MeshOutput { file: Path, mesh: Mesh }

// The files of --out, in the order that they're checked and saved.
type OutFile = tables | placements | maps

fn OutFile.path(self, folder: Path) -> Path {
  match self {
    :tables => "{folder}/tables.csv"
    :placements => "{folder}/placements.csv"
    :maps => "{folder}/maps.svg"
  }
}

fn OutFile.contents(self, results: Results) -> Text {
  match self {
    :tables => exports.tables(results.correction, results.rounded)
    :placements => exports.placements(results.comparison)
    :maps => maps.svg(results.correction, results.comparison)
  }
}

pub fn save(results: Results, out: Path?, mesh_output: MeshOutput?, headset_file: Path) {
  // The folder comes first, since where a path leads can depend on it. The turn lasts until this
  // function ends.
  _turn = out.map(take_turn)

  out_files = out.map(folder => OutFile.all.map(file => file.path(folder))) else []
  destinations.check(out_files, mesh_output?.file, headset_file)

  // The mesh is saved before the others, since a device may only refuse it as it's written.
  if mesh_output is some(output) { io.save(output.file, exports.mesh(output.mesh)) }
  if out is some(folder) {
    for file in OutFile.all { io.save(file.path(folder), file.contents(results)) }
  }
}

// Makes the folder, and waits until no other run is saving into it. Locking the folder itself needs
// no extra file, and a run that's killed loses its lock.
fn take_turn(folder: Path) -> io.Lock {
  io.make_folders(folder)
  io.lock(folder)
}
