// Judges a place where a file is to be saved, and leaves what's there as it is.
import file_details
import io

data Abandoned {}

// Fails as `io.save` would, if `file` can't be saved to. To go by the very same rules, it begins a
// save and then abandons it.
pub fn rehearse_save(file: Path) {
  io.save_with(file, durable: false, _ => { fail Abandoned {} }) catch failure {
    match failure {
      Abandoned(_) => {}
      // That's how `save_with` refuses a file in /dev, which `save` would write directly.
      io.Error { reason: :invalid, .. } if leads_to_non_folder(file) => {}
      // For a link, `save_with` names the target, and `save` the path that it was given.
      io.Error(e) => fail io.error(file, e.reason)
    }
  }
}

fn leads_to_non_folder(path: Path) -> Bool {
  io.stat(path) is some(found) and found.kind is not :folder
}

// Like `rehearse_save`, for a run that may yet be refused. A file with hard links is only opened,
// since a rehearsal would make the runtime tell the user that it had been saved.
pub fn check_can_save(file: Path) {
  metadata = file_details.metadata(file, follow: true)
  if metadata is some(found) and found.kind is :file and found.links > 1 {
    _ = io.open_to_write(file, create: false, durable: false)
  } else {
    rehearse_save(file)
  }
}

// A save adds to these, even if they've been redirected to an ordinary file.
const output_streams: List<Text> = ["/dev/stdout", "/dev/stderr", "/dev/fd/1", "/dev/fd/2"]

// Returns whether a save to `file` would lose anything but an earlier mesh.
pub fn would_lose_non_mesh(file: Path) -> Bool {
  claim never uses files except [files.read]

  if output_streams.has(file.display()) { return false }
  found = io.stat(file) else return false
  if found.kind is not :file or found.size == 0 { return false }

  var reader = io.reader(file)
  not (skip_token(edit reader, `{`) and skip_token(edit reader, `"vertices"`))
}

const json_space = ascii_set(" \t\r\n")

// Reads past any white space and then `token`. Returns false if something else comes next.
fn skip_token(edit reader: io.Reader, token: Str) -> Bool {
  while reader.fill(1) > 0 and json_space.has(reader.buffered()[0]) { reader.skip(1) }

  _ = reader.fill(token.size)
  if not reader.buffered().starts_with(token) { return false }
  reader.skip(token.size)
  true
}
