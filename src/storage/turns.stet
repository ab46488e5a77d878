// Replaces a file all at once. Commands that save to the same file take turns at it.
import file_details
import io
import ../header { file_size }
import ./places

// What a save finds under its name. A file that's longer than a mosaic isn't read.
pub type Existing = missing | contents([u8]) | overlong

// The system won't let a file be as large as a mosaic is.
pub type OverSystemLimit {}

// A save failed, but perhaps only after the new file had taken its name.
pub data MaybeSaved { cause: io.Error }

data Permissions { mode: Int, user: Int, group: Int }
type PermissionsChanged {}

// Waits for the turn at a file, and replaces what it had with what `make` returns for that. Every
// mosaic is saved through here. `make` has to refuse an overlong file, in its own words.
pub fn save<E>(path: Path, make: fn(Existing) -> List<u8> fails E | io.Error) {
  claim never uses files except [files.read, io.update]
  claim before io.update(to, _, _, _) {
    last file_details.resolve_link(link) returned found and link == path and to == found
  }

  // It only tries again if each earlier try was given up.
  claim before try_to_save(_, _, _) {
    not try_to_save failed and every try_to_save returned was_saved { not was_saved }
  }

  {
    places.check_kind(path)

    // It's the same file throughout, even if a link to it is moved.
    target = file_details.resolve_link(path)
    while not try_to_save(path, target, make) {}
  } catch io.Error { reason: :too_large, .. } {
    fail_too_large(path, make)
  }
}

// Returns false if it gave up because the file's permissions changed. Another try keeps the new
// ones, or is refused for them.
fn try_to_save<E>(
  path: Path,
  target: Path,
  make: fn(Existing) -> List<u8> fails E | io.Error,
) -> Bool {
  claim io.update.calls.size <= 1
  claim if succeeds { result == (io.update returned _) }

  take_turn(path, target, make) catch PermissionsChanged(_) { return false }
  true
}

// Updates `target`, which is where the user's `path` leads. An update gives the new file the
// permissions that the old one had when the turn began, so this fails if it would undo a change.
fn take_turn<E>(path: Path, target: Path, make: fn(Existing) -> List<u8> fails E | io.Error) {
  var has_begun_writing = false
  {
    expected = permissions(target)
    io.update(target, max_bytes: file_size, bytes => {
      // `make` is given what the file held, so what's claimed of it holds of what's saved.
      claim if succeeds {
        last make_contents(given, _) returned made and result == made and match given {
          :missing => bytes is none
          :contents(held) => bytes == held
          :overlong => false
        }
      }

      // They may have changed during the wait, and then the update has taken other ones.
      check_permissions(target, expected)
      contents = make_contents(existing(bytes), make)

      // They may also have changed during the work, which can take seconds.
      check_permissions(target, expected)
      has_begun_writing = true
      contents
    })
  } catch io.Error(error) {
    // A message names the file as the user did.
    cause = if error.path == target.display() { io.error(path, error.reason) } else { error }

    // Once the new file has taken its name, an update reports every failure as `:other`.
    if has_begun_writing and cause.reason is :other { fail MaybeSaved { cause } }
    fail cause
  }
}

fn existing(bytes: [u8]?) -> Existing {
  if bytes is some(found) { :contents(found) } else { :missing }
}

// This has a name so that a claim can say what `make` was given, and what it returned.
fn make_contents<E>(had: Existing, make: fn(Existing) -> List<u8> fails E | io.Error) -> List<u8> {
  make(had)
}

fn check_permissions(path: Path, expected: Permissions?) {
  if permissions(path) != expected { fail PermissionsChanged {} }
}

// Returns none if the file is missing.
fn permissions(path: Path) -> Permissions? {
  found = try file_details.metadata(path, follow: true)
  Permissions { mode: found.mode, user: found.user, group: found.group }
}

// An update is `too_large` if the file is too long to read, but also if the system refuses a write.
fn fail_too_large<E>(path: Path, make: fn(Existing) -> List<u8> fails E | io.Error) -> never
    fails E | OverSystemLimit | io.Error {
  if io.stat(path) is some(found) and found.size > file_size {
    _ = make(:overlong)
    panic("every command refuses an overlong file")
  }

  fail OverSystemLimit {}
}
