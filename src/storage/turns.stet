// Replaces a file all at once. Commands that save to the same file take turns at it.
import file_details
import io
import ../header { file_size }
import ./places

// The system won't let a file be as large as a mosaic is.
pub type OverSystemLimit {}

// A save failed, but perhaps only after the new file had taken its name.
pub data MaybeSaved { cause: io.Error }

type PermissionsChanged {}

// Waits for the turn at a file, and replaces what it had with what `make` returns for that. Every
// mosaic is saved through here.
pub fn save<E>(path: Path, make: fn([u8]?) -> List<u8> fails E | io.Error) {
  claim never uses files except [files.read, io.update]
  claim before io.update(to, _, _, _) {
    last file_details.resolve_link(link) returned found and link == path and to == found
  }

  // It only tries again if each earlier try was given up.
  claim before try_to_save(_, _, _) {
    not try_to_save failed and every try_to_save returned is_saved { not is_saved }
  }

  places.check_kind(path)

  // It's the same file throughout, even if a link to it is moved.
  target = file_details.resolve_link(path)
  while not try_to_save(path, target, make) {}
}

// An update gives the new file the permissions that the old one had when the turn began. So if
// they've changed, this gives up and returns false. Another try keeps them, or is refused for them.
fn try_to_save<E>(
  path: Path,
  target: Path,
  make: fn([u8]?) -> List<u8> fails E | io.Error,
) -> Bool {
  claim io.update.calls.size <= 1
  claim if succeeds { result == (io.update returned _) }

  var is_made = false
  {
    expected = permissions(target)
    io.update(target, max_bytes: file_size, had => {
      // What's claimed of `make` holds of what's saved.
      claim if succeeds {
        last call(given, _) returned made and given == had and result == made
      }

      if permissions(target) != expected { fail PermissionsChanged {} }
      contents = call(had, make)
      if permissions(target) != expected { fail PermissionsChanged {} }
      is_made = true
      contents
    }) catch PermissionsChanged(_) {
      return false
    }
  } catch io.Error(error) {
    // A message names the file as the user did.
    cause = if error.path == target.display() { io.error(path, error.reason) } else { error }

    // Any other reason means that the file is as it was.
    if is_made and cause.reason is :other { fail MaybeSaved { cause } }
    fail cause
  }

  true
}

// This has a name so that a claim can say what `make` was given, and what it returned.
fn call<E>(had: [u8]?, make: fn([u8]?) -> List<u8> fails E | io.Error) -> List<u8> { make(had) }

// Returns a file's mode, owner and group, or none if it's missing.
fn permissions(path: Path) -> (Int, Int, Int)? {
  found = try file_details.metadata(path, follow: true)
  (found.mode, found.user, found.group)
}

// An update is `too_large` if the file is too long to read, but also if the system refuses a write.
pub fn fail_too_large<E>(path: Path, take if_too_long: E) -> never
    fails E | OverSystemLimit | io.Error {
  if io.stat(path) is some(found) and found.size > file_size { fail if_too_long }
  fail OverSystemLimit {}
}
