// Judges a place where a file is to be saved, and leaves what's there as it is.
import io

data Abandoned {}

// Fails as `io.save` would, if `file` can't be saved to. To go by the very same rules, it begins a
// save and then abandons it.
pub fn check_can_save(file: Path) {
  io.save_with(file, durable: false, _ => { fail Abandoned {} }) catch failure {
    match failure {
      Abandoned(_) => {}
      // That's how `save_with` refuses a file in /dev, which `save` would write directly.
      io.Error { reason: :invalid, .. } if leads_to_non_folder(file) => {}
      // For a link, `save_with` names the target, and `save` the path that it was given.
      io.Error(e) => fail io.error(file, e.reason)
    }
  }
}

fn leads_to_non_folder(path: Path) -> Bool {
  io.stat(path) is some(found) and found.kind is not :folder
}
