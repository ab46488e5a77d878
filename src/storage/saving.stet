// Saves new and changed mosaics, and decides which files they may replace.
//
// By now FILE is known not to be a folder or a pipe. A save's own refusals come in this order:
//
// 1. The file that's to be saved is a folder or a pipe, or is write-protected.
// 2. The mosaic that's to be changed is missing, or isn't one.
// 3. The file that's to be saved has something in it, and isn't a mosaic.
// 4. The change itself is refused, as when a forgery is too long.
// 5. The new file can't be written.
import io
import ../header { Flaw, Header, file_size }
import ../plane { tile_count }
import ./loading
import ./places
import ./turns { Existing }

// The file has something in it, and isn't a mosaic, so it may be somebody's work. Each case
// names what would have replaced it.
pub table WontReplace | subject: Str {
  by_build            | "build"
  by_output           | "--output"
}

// Whether a file has a mosaic's exact size and an undamaged header, whatever its tiles hold.
spec fn is_mosaic(contents: [u8]) -> Bool {
  contents.size == file_size and any found: Header { found.is_start_of(contents) }
}

// Whether the file was a mosaic, and still has the same header and size.
spec fn is_same_mosaic(before: [u8], after: [u8]) -> Bool {
  is_mosaic(before) and after.size == before.size and after[..header.size] == before[..header.size]
}

// Whether a file is missing, empty or a mosaic, so that nobody's work is lost with it.
spec fn is_replaceable(had: Existing) -> Bool {
  had is :missing or (had is :contents(bytes) and (bytes.is_empty() or is_mosaic(bytes)))
}

// Saves a new mosaic. It may replace an older one, whatever its tiles hold, but no other contents.
pub fn create(path: Path, new_header: Header, tiles: [u8]) {
  require tiles.size == tile_count

  claim never uses files except [files.read, turns.save]
  claim before turns.save(to, _) { to == path and not turns.save called }
  claim if succeeds { io.update returned _ }

  turns.save(path, had => {
    // Nobody's work is lost.
    claim if succeeds { is_replaceable(had) }

    // Nothing else is refused, so no damage to the tiles stands in the way.
    claim if fails { not is_replaceable(had) }

    claim if succeeds and tiles.size == tile_count { loading.is_file_of(result, new_header, tiles) }

    check_replaceable(had, :by_build)
    concat([new_header.encode(), tiles])
  })
}

// Lets `change` edit a mosaic's tiles but not its header, and returns what that returned. The
// result is saved as `output`, or in place if there's none.
pub fn change_tiles<T: Owned, E>(
  path: Path,
  output: Path?,
  change: readonly fn(Header, edit [u8]) -> T fails E,
) -> T {
  claim never uses files except [files.read, turns.save]
  claim before turns.save(to, _) { to == (output else path) and not turns.save called }

  outcome = if output is some(name) and not places.is_same_place(path, name) {
    change_copy(path, name, change)
  } else {
    change_in_place(path, output else path, change)
  }

  outcome else panic("a save only succeeds after its closure has")
}

// `path` and `name` are two spellings of one place. The tiles come from the very file that's
// replaced, and `path` isn't followed again, since a link may lead to another mosaic by then.
fn change_in_place<T: Owned, E>(
  path: Path,
  name: Path,
  change: readonly fn(Header, edit [u8]) -> T fails E,
) -> T? {
  var outcome: T? = none
  turns.save(name, had => {
    claim if succeeds { had is :contents(before) and is_same_mosaic(before, result) }

    var contents = match had {
      :contents(bytes) => copy bytes
      :missing => fail io.error(path, :missing)
      :overlong => fail Flaw.too_large
    }

    outcome = change(loading.source_header(contents), edit contents[header.size..])
    contents
  })

  outcome
}

// The mosaic at `path` is read during the turn at `name`.
fn change_copy<T: Owned, E>(
  path: Path,
  name: Path,
  change: readonly fn(Header, edit [u8]) -> T fails E,
) -> T? {
  var outcome: T? = none
  turns.save(name, had => {
    // Nobody's work is lost, and the header and size are the source's.
    claim if succeeds {
      is_replaceable(had)
        and any io.read(from, _) returned before { from == path and is_same_mosaic(before, result) }
    }

    var contents = loading.read_contents(path)
    found = loading.source_header(contents)
    check_replaceable(had, :by_output)
    outcome = change(found, edit contents[header.size..])
    contents
  })

  outcome
}

fn check_replaceable(had: Existing, refusal: WontReplace) {
  match had {
    :missing => {}
    :contents(bytes) => if not bytes.is_empty() {
      _ = header.decode(bytes, bytes.size) catch Flaw(_) { fail refusal }
    }
    :overlong => fail refusal
  }
}
