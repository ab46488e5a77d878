// Saves new and changed mosaics, and decides which files they may replace.
import io
import ../header { Flaw, Header, file_size }
import ../plane { tile_count }
import ./loading
import ./places
import ./turns

// The file has something in it, and isn't a mosaic, so it may be somebody's work. Each case
// names what would have replaced it.
pub table WontReplace | subject: Str {
  by_build            | "build"
  by_output           | "--output"
}

// Whether a file has a mosaic's exact size and an undamaged header, whatever its tiles hold.
spec fn is_mosaic(contents: [u8]) -> Bool {
  contents.size == file_size and any found: Header { found.is_start_of(contents) }
}

// Whether a file is missing, empty or a mosaic, so that nobody's work is lost with it.
spec fn is_replaceable(had: [u8]?) -> Bool {
  if had is some(contents) { contents.is_empty() or is_mosaic(contents) } else { true }
}

// Saves a new mosaic. It may replace an older one, whatever its tiles hold, but no other contents.
pub fn create(path: Path, new_header: Header, tiles: [u8]) {
  require tiles.size == tile_count

  claim never uses files except [files.read, turns.save]
  claim before turns.save(to, _) { to == path and not turns.save called }
  claim if succeeds { io.update returned _ }

  turns.save(path, had => {
    // Nobody's work is lost.
    claim if succeeds { is_replaceable(had) }

    // Nothing else is refused, so no damage to the tiles stands in the way.
    claim if fails { not is_replaceable(had) }

    claim if succeeds and tiles.size == tile_count { loading.is_file_of(result, new_header, tiles) }

    check_replaceable(had, :by_build)
    concat([new_header.encode(), tiles])
  }) catch io.Error { reason: :too_large, .. } {
    turns.fail_too_large(path, WontReplace.by_build)
  }
}

fn check_replaceable(had: [u8]?, refusal: WontReplace) {
  if had is some(contents) and not contents.is_empty() {
    _ = header.decode(contents, contents.size) catch Flaw(_) { fail refusal }
  }
}

// Lets `change` edit a mosaic's tiles but not its header, and returns what that returned. The
// result is saved as `output`, or in place if there's none.
//
// The mosaic is read during the turn at the file that's saved. If that's the mosaic itself, it's
// never looked up a second time, since a link may lead to another one by then.
pub fn change_tiles<T: Owned, E>(
  path: Path,
  output: Path?,
  change: readonly fn(Header, edit [u8]) -> T fails E,
) -> T {
  claim never uses files except [files.read, turns.save]
  claim before turns.save(to, _) { to == (output else path) and not turns.save called }

  places.check_kind(path)  // This doesn't wait for the turn.
  is_in_place = if output is some(name) { places.is_same_place(path, name) } else { true }
  var outcome: T? = none
  turns.save(output else path, had => {
    claim if succeeds and is_in_place { had is some(before) and is_same_mosaic(before, result) }

    // Under another name, nobody's work is lost, and the header and size are the source's.
    claim if succeeds and not is_in_place {
      is_replaceable(had)
        and any io.read(from, _) returned before { from == path and is_same_mosaic(before, result) }
    }

    var contents = if is_in_place {
      copy (had else fail io.error(path, :missing))
    } else {
      loading.read_contents(path)
    }

    found = loading.source_header(contents)
    if not is_in_place { check_replaceable(had, :by_output) }
    outcome = change(found, edit contents[header.size..])
    contents
  }) catch io.Error { reason: :too_large, .. } {
    if is_in_place { turns.fail_too_large(output else path, Flaw.too_large) }
    _ = loading.load(path)  // A flaw in the source comes first here too.
    turns.fail_too_large(output else path, WontReplace.by_output)
  }

  outcome else panic("an update only succeeds after its closure has")
}

// Whether the file was a mosaic, and still has the same header and size.
spec fn is_same_mosaic(before: [u8], after: [u8]) -> Bool {
  is_mosaic(before) and after.size == before.size and after[..header.size] == before[..header.size]
}
