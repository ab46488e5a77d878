// Reads a mosaic's file, either a tile at a time or all at once.
import io
import ../header { Flaw, Header, file_size }
import ../plane { Point, tile_count }
import ./places

// An open mosaic, whose tiles stay on disk until they're asked for.
pub type Reader { file: io.File, pub readonly header: Header }

pub spec fn Reader.name(self) -> Str { @file.name }

// Whether a file's contents are this header and then these tiles.
pub spec fn is_file_of(contents: [u8], found: Header, tiles: [u8]) -> Bool {
  contents.size == file_size and found.is_start_of(contents) and contents[header.size..] == tiles
}

// Reads only the header. A file of any other size is `wrong_size` here, since its header can still
// tell a mosaic that was added to from a file that never was one.
pub fn open(path: Path) -> Reader {
  claim never uses files except [files.read]
  claim every contents: List<u8> {
    if succeeds and io.holds(path.display(), contents) {
      contents.size == file_size and result.header.is_start_of(contents)
    }
  }

  claim every contents: List<u8> {
    every written: Header {
      if io.holds(path.display(), contents)
          and contents.size == file_size
          and written.is_start_of(contents) {
        fails io.Error or (succeeds and result.header == written)
      }
    }
  }

  claim if succeeds { result.name() == path.display() }

  file = io.open(path)
  size = file.size()
  bytes = file.read_exact(0, min(size, header.size)) else fail Flaw.wrong_size
  Reader { header: header.decode(bytes, size), file }
}

pub fn Reader.tile(self, point: Point) -> u8 {
  claim never uses files except [files.read]
  claim every contents: List<u8> {
    if io.holds(@name(), contents) and contents.size == file_size {
      fails io.Error or (succeeds and result == contents[offset(point)])
    }
  }

  bytes = @file.read_exact(offset(point), 1) else fail Flaw.wrong_size
  bytes[0]
}

pub fn Reader.all_tiles(self) -> List<u8> {
  claim every contents: List<u8> {
    if io.holds(@name(), contents) and contents.size == file_size {
      fails io.Error or (succeeds and result == contents[header.size..])
    }
  }

  @file.read_exact(header.size, tile_count) else fail Flaw.wrong_size
}

// Returns a mosaic's header and tiles.
pub fn load(path: Path) -> (Header, List<u8>) {
  claim never uses files except [files.read]
  claim if succeeds {
    any io.read(from, _) returned contents {
      from == path and is_file_of(contents, result.0, result.1)
    }
  }

  contents = read_contents(path)
  found = source_header(contents)
  (found, copy contents[header.size..])
}

// This stops at a mosaic's size, before any header is decoded. So unlike `open`, all that it can
// say of a longer file is that it's `too_large`.
pub fn read_contents(path: Path) -> List<u8> {
  places.check_kind(path)  // It may have become a pipe while the command waited for its turn.

  // A device isn't even read, since a terminal would wait for somebody to type.
  if io.stat(path)?.kind is some(:char_device | :block_device) { fail Flaw.not_a_mosaic }
  io.read(path, max_bytes: file_size) catch io.Error { reason: :too_large, .. } {
    fail Flaw.too_large
  }
}

// Reads the header of the mosaic that a command works from. Claims name this, to tell that header
// from the one in a file that's being replaced.
pub fn source_header(contents: [u8]) -> Header { header.decode(contents, contents.size) }

fn offset(point: Point) -> Size { header.size + point.index() }
