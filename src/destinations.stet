// Judges the places where a run's files are to be saved, and leaves what's there as it is.
import file_details
import io

pub table Clash    | message: LogLine {
  out_and_headset  | "--out would replace the headset file"
  out_and_out      | "two files of --out are the same file"
  mesh_and_headset | "--mesh would replace the headset file"
  mesh_and_out     | "--mesh would replace a file of --out"
  mesh_and_other   | "--mesh would replace a file that isn't a mesh"
}

// Fails with a `Clash`, or with the `io.Error` of a file that can't be saved to. Where several
// refusals apply, the user gets the first, so these checks have to stay in this order.
pub fn check(out_files: [Path], mesh_file: Path?, headset_file: Path) {
  if out_files.any(file => io.is_same_file(file, headset_file)) { fail Clash.out_and_headset }

  if mesh_file is some(mesh) {
    if out_files.any(file => is_same_output(mesh, file)) { fail Clash.mesh_and_out }
    if io.is_same_file(mesh, headset_file) { fail Clash.mesh_and_headset }
    check_save_partly(mesh)
  }

  for file in out_files { check_save_partly(file) }
  if any_are_same_output(out_files) { fail Clash.out_and_out }
  if mesh_file is some(mesh) and would_lose_non_mesh(mesh) { fail Clash.mesh_and_other }

  // The mesh needs no full check, since it's saved first.
  for file in out_files { check_save_fully(file) }
}

// Unlike `io.is_same_file`, this also holds for a file that has yet to be saved, even through a
// link.
fn is_same_output(first: Path, second: Path) -> Bool {
  if io.is_same_file(first, second) { return true }

  // The targets are only compared. Without `any_links`, an --out that ends in /. would be refused.
  first_target = file_details.resolve_link(first.any_links())
  second_target = file_details.resolve_link(second.any_links())
  io.is_within(first_target, second_target) and io.is_within(second_target, first_target)
}

fn any_are_same_output(files: [Path]) -> Bool {
  for later in 0..files.size {
    for earlier in 0..later {
      if is_same_output(files[earlier], files[later]) { return true }
    }
  }

  false
}

// Like `check_save_fully`, except that a file with hard links is only opened, so it may pass here
// and still not be savable. This is for a run that may yet be refused, since the full check makes
// the runtime tell the user that such a file has been saved.
fn check_save_partly(file: Path) {
  metadata = file_details.metadata(file, follow: true)
  if metadata is some(found) and found.kind is :file and found.links > 1 {
    _ = io.open_to_write(file, create: false, durable: false)
  } else {
    check_save_fully(file)
  }
}

data Abandoned {}

// Fails as `io.save` would, if `file` can't be saved to. To go by the very same rules, it begins a
// save and then abandons it.
fn check_save_fully(file: Path) {
  io.save_with(file, durable: false, _ => { fail Abandoned {} }) catch failure {
    match failure {
      Abandoned(_) => {}
      // That's how `save_with` refuses a file in /dev, which `save` would write directly.
      io.Error { reason: :invalid, .. } if leads_to_non_folder(file) => {}
      // For a link, `save_with` names the target, and `save` the path that it was given.
      io.Error(e) => fail io.error(file, e.reason)
    }
  }
}

fn leads_to_non_folder(path: Path) -> Bool {
  io.stat(path) is some(found) and found.kind is not :folder
}

// A save adds to these, even if they've been redirected to an ordinary file.
const output_streams: List<Text> = ["/dev/stdout", "/dev/stderr", "/dev/fd/1", "/dev/fd/2"]

// Returns whether a save to `file` would lose anything but an earlier mesh.
fn would_lose_non_mesh(file: Path) -> Bool {
  claim never uses files except [files.read]

  if output_streams.has(file.display()) { return false }
  found = io.stat(file) else return false
  if found.kind is not :file or found.size == 0 { return false }

  var reader = io.reader(file)
  not (skip_token(edit reader, `{`) and skip_token(edit reader, `"vertices"`))
}

const json_space = ascii_set(" \t\r\n")

// Reads past any white space and then `token`. Returns false if something else comes next.
fn skip_token(edit reader: io.Reader, token: Str) -> Bool {
  while reader.fill(1) > 0 and json_space.has(reader.buffered()[0]) { reader.skip(1) }

  _ = reader.fill(token.size)
  if not reader.buffered().starts_with(token) { return false }
  reader.skip(token.size)
  true
}
