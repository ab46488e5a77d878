// Mosaics on disk. Each change replaces the whole file at once, and changes take turns.
import file_details
import io
import ./header { Flaw, Header, file_size }
import ./plane { Point, tile_count }

// Which of two paths to follow each time. This is Thue and Morse's sequence, which has no steady
// beat for a link that keeps moving to fall in with.
const order_of_looks = [0, 1, 1, 0, 1, 0, 0, 1, 1, 0, 0, 1, 0, 1, 1, 0, 1, 0, 0, 1, 0, 1, 1, 0]

// An open mosaic, whose tiles stay on disk until they're asked for.
pub type Reader { file: io.File, pub readonly header: Header }

// The system won't let a file be as large as a mosaic is.
pub type OverSystemLimit {}

// A save failed, but perhaps only after the new file had taken its name.
pub data MaybeSaved { cause: io.Error }

type PermissionsChanged {}

// The file has something in it, and isn't a mosaic, so it may be somebody's work. Each case
// names what would have replaced it.
pub table WontReplace | subject: Str {
  by_build            | "build"
  by_output           | "--output"
}

pub spec fn Reader.name(self) -> Str { @file.name }

// Whether a file's contents are this header and then these tiles.
pub spec fn is_file_of(contents: [u8], found: Header, tiles: [u8]) -> Bool {
  contents.size == file_size and found.is_start_of(contents) and contents[header.size..] == tiles
}

// Whether a file has a mosaic's exact size and an undamaged header, whatever its tiles hold.
spec fn is_mosaic(contents: [u8]) -> Bool {
  contents.size == file_size and any found: Header { found.is_start_of(contents) }
}

// Whether a file is missing, empty or a mosaic, so that nobody's work is lost with it.
spec fn is_replaceable(had: [u8]?) -> Bool {
  if had is some(contents) { contents.is_empty() or is_mosaic(contents) } else { true }
}

// Refuses a folder or a pipe without opening it, in the same words however the path is spelled.
pub fn check_kind(path: Path) {
  match io.stat(path)?.kind {
    some(:folder) => fail io.error(path, :is_folder)
    some(:pipe) => fail io.error(path, :not_file)
    else => {}
  }
}

pub fn open(path: Path) -> Reader {
  claim never uses files except [files.read]
  claim every contents: List<u8> {
    if succeeds and io.holds(path.display(), contents) {
      contents.size == file_size and result.header.is_start_of(contents)
    }
  }

  claim every contents: List<u8> {
    every written: Header {
      if io.holds(path.display(), contents)
          and contents.size == file_size
          and written.is_start_of(contents) {
        fails io.Error or (succeeds and result.header == written)
      }
    }
  }

  claim if succeeds { result.name() == path.display() }

  check_kind(path)
  file = io.open(path)
  size = file.size()
  bytes = file.read_exact(0, min(size, header.size)) else fail Flaw.wrong_size
  Reader { header: header.decode(bytes, size), file }
}

pub fn Reader.tile(self, point: Point) -> u8 {
  claim never uses files except [files.read]
  claim every contents: List<u8> {
    if io.holds(@name(), contents) and contents.size == file_size {
      fails io.Error or (succeeds and result == contents[offset(point)])
    }
  }

  bytes = @file.read_exact(offset(point), 1) else fail Flaw.wrong_size
  bytes[0]
}

pub fn Reader.all_tiles(self) -> List<u8> {
  claim every contents: List<u8> {
    if io.holds(@name(), contents) and contents.size == file_size {
      fails io.Error or (succeeds and result == contents[header.size..])
    }
  }

  @file.read_exact(header.size, tile_count) else fail Flaw.wrong_size
}

// Returns a mosaic's header and tiles.
pub fn load(path: Path) -> (Header, List<u8>) {
  claim never uses files except [files.read]
  claim if succeeds {
    any io.read(from, _) returned contents {
      from == path and is_file_of(contents, result.0, result.1)
    }
  }

  contents = read_contents(path)
  found = source_header(contents)
  (found, copy contents[header.size..])
}

fn read_contents(path: Path) -> List<u8> {
  check_kind(path)

  // A device isn't even read, since a terminal would wait for somebody to type.
  if io.stat(path)?.kind is some(:char_device | :block_device) { fail Flaw.not_a_mosaic }
  io.read(path, max_bytes: file_size) catch io.Error { reason: :too_large, .. } {
    fail Flaw.too_large
  }
}

// Reads the header of the mosaic that a command works from. Claims name this, to tell that header
// from the one in a file that's being replaced.
fn source_header(contents: [u8]) -> Header { header.decode(contents, contents.size) }

// Saves a new mosaic. It may replace an older one, whatever its tiles hold, but no other contents.
pub fn create(path: Path, new_header: Header, tiles: [u8]) {
  require tiles.size == tile_count

  claim never uses files except [files.read, save]
  claim before save(to, _) { to == path and not save called }
  claim if succeeds { io.update returned _ }

  save(path, had => {
    // Nobody's work is lost.
    claim if succeeds { is_replaceable(had) }

    // Nothing else is refused, so no damage to the tiles stands in the way.
    claim if fails { not is_replaceable(had) }

    claim if succeeds and tiles.size == tile_count { is_file_of(result, new_header, tiles) }

    check_replaceable(had, :by_build)
    concat([new_header.encode(), tiles])
  }) catch io.Error { reason: :too_large, .. } {
    fail_too_large(path, WontReplace.by_build)
  }
}

fn check_replaceable(had: [u8]?, refusal: WontReplace) {
  if had is some(contents) and not contents.is_empty() {
    _ = header.decode(contents, contents.size) catch Flaw(_) { fail refusal }
  }
}

// Lets `change` edit a mosaic's tiles but not its header, and returns what that returned. The
// result is saved as `output`, or in place if there's none.
//
// The mosaic is read during the turn at the file that's saved. If that's the mosaic itself, it's
// never looked up a second time, since a link may lead to another one by then.
pub fn change_tiles<T: Owned, E>(
  path: Path,
  output: Path?,
  change: readonly fn(Header, edit [u8]) -> T fails E,
) -> T {
  claim never uses files except [files.read, save]
  claim before save(to, _) { to == (output else path) and not save called }

  check_kind(path)  // This doesn't wait for the turn.
  is_in_place = if output is some(name) { is_same_place(path, name) } else { true }
  var outcome: T? = none
  save(output else path, had => {
    claim if succeeds and is_in_place { had is some(before) and is_same_mosaic(before, result) }

    // Under another name, nobody's work is lost, and the header and size are the source's.
    claim if succeeds and not is_in_place {
      is_replaceable(had)
        and any io.read(from, _) returned before { from == path and is_same_mosaic(before, result) }
    }

    var contents = if is_in_place {
      copy (had else fail io.error(path, :missing))
    } else {
      read_contents(path)
    }

    found = source_header(contents)
    if not is_in_place { check_replaceable(had, :by_output) }
    outcome = change(found, edit contents[header.size..])
    contents
  }) catch io.Error { reason: :too_large, .. } {
    if is_in_place { fail_too_large(output else path, Flaw.too_large) }
    _ = load(path)  // A flaw in the source comes first here too.
    fail_too_large(output else path, WontReplace.by_output)
  }

  outcome else panic("an update only succeeds after its closure has")
}

// Waits for the turn at a file, and replaces what it had with what `make` returns for that. Every
// mosaic is saved through here.
fn save<E>(path: Path, make: fn([u8]?) -> List<u8> fails E | io.Error) {
  claim never uses files except [files.read, io.update]
  claim before io.update(to, _, _, _) {
    last file_details.resolve_link(link) returned found and link == path and to == found
  }

  // It only tries again if each earlier try was given up.
  claim before try_to_save(_, _, _) {
    not try_to_save failed and every try_to_save returned is_saved { not is_saved }
  }

  check_kind(path)

  // It's the same file throughout, even if a link to it is moved.
  target = file_details.resolve_link(path)
  while not try_to_save(path, target, make) {}
}

// An update gives the new file the permissions that the old one had when the turn began. So if
// they've changed, this gives up and returns false. Another try keeps them, or is refused for them.
fn try_to_save<E>(
  path: Path,
  target: Path,
  make: fn([u8]?) -> List<u8> fails E | io.Error,
) -> Bool {
  claim io.update.calls.size <= 1
  claim if succeeds { result == (io.update returned _) }

  var is_made = false
  {
    expected = permissions(target)
    io.update(target, max_bytes: file_size, had => {
      // What's claimed of `make` holds of what's saved.
      claim if succeeds {
        last call(given, _) returned made and given == had and result == made
      }

      if permissions(target) != expected { fail PermissionsChanged {} }
      contents = call(had, make)
      if permissions(target) != expected { fail PermissionsChanged {} }
      is_made = true
      contents
    }) catch PermissionsChanged(_) {
      return false
    }
  } catch io.Error(error) {
    // A message names the file as the user did.
    cause = if error.path == target.display() { io.error(path, error.reason) } else { error }

    // Any other reason means that the file is as it was.
    if is_made and cause.reason is :other { fail MaybeSaved { cause } }
    fail cause
  }

  true
}

// This has a name so that a claim can say what `make` was given, and what it returned.
fn call<E>(had: [u8]?, make: fn([u8]?) -> List<u8> fails E | io.Error) -> List<u8> { make(had) }

// Returns a file's mode, owner and group, or none if it's missing.
fn permissions(path: Path) -> (Int, Int, Int)? {
  found = try file_details.metadata(path, follow: true)
  (found.mode, found.user, found.group)
}

// Whether two paths lead to the same name in the same folder, as two hard links don't.
//
// They can't both be followed in one step, so a link that moves in between makes one place look
// like two. So each is followed several times, and any place that both have led to counts.
fn is_same_place(first: Path, second: Path) -> Bool {
  if first.display() == second.display() { return true }
  var places = [Set<Text>(), Set<Text>()]
  for which in order_of_looks {
    path = if which == 0 { first } else { second }
    place = io.real_path(path) catch io.Error { reason: :missing | :not_folder, .. } { continue }
    places[which].add(place)
  }

  places[0].has_any(places[1])
}

// Whether the file was a mosaic, and still has the same header and size.
spec fn is_same_mosaic(before: [u8], after: [u8]) -> Bool {
  is_mosaic(before) and after.size == before.size and after[..header.size] == before[..header.size]
}

// An update is `too_large` if the file is too long to read, but also if the system refuses a write.
fn fail_too_large<E>(path: Path, take if_too_long: E) -> never
    fails E | OverSystemLimit | io.Error {
  if io.stat(path) is some(found) and found.size > file_size { fail if_too_long }
  fail OverSystemLimit {}
}

fn offset(point: Point) -> Size { header.size + point.index() }
