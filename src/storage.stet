// Mosaics on disk. Each change replaces the whole file at once, and changes take turns.
import io
import ./header { Flaw, Header, file_size }
import ./plane { Point, tile_count }

// An open mosaic, whose tiles stay on disk until they're asked for.
pub type Reader { file: io.File, pub readonly header: Header }

pub fn open(path: Path) -> Reader {
  file = io.open(path)
  size = file.size()
  bytes = file.read_exact(0, min(size, header.size)) else fail Flaw.wrong_size
  Reader { header: header.decode(bytes, size), file }
}

pub fn Reader.tile(self, point: Point) -> u8 {
  bytes = @file.read_exact(offset(point), 1) else fail Flaw.wrong_size
  bytes[0]
}

pub fn Reader.all_tiles(self) -> List<u8> {
  @file.read_exact(header.size, tile_count) else fail Flaw.wrong_size
}

// Saves a new mosaic. It may replace an older one, however damaged, but no other contents.
pub fn create(path: Path, new_header: Header, tiles: [u8]) {
  require tiles.size == tile_count

  io.update(path, max_bytes: file_size, had => {
    if had is some(bytes) and not bytes.is_empty() and not bytes.starts_with(header.signature) {
      fail Flaw.not_a_mosaic
    }

    concat([new_header.encode(), tiles])
  }) catch io.Error { reason: :too_large, .. } {
    fail Flaw.too_large
  }
}

// Lets `deface` edit a mosaic's tiles but not its header, and returns the points that it changed.
pub fn change_tiles<E>(path: Path, deface: readonly fn(Header, edit [u8]) fails E) -> List<Point> {
  var changed = List<Point>()
  io.update(path, max_bytes: file_size, had => {
    before = had else fail io.error(path, :missing)
    found = header.decode(before, before.size)
    var after = copy before
    deface(found, edit after[header.size..])
    changed = plane.points_where(point => after[offset(point)] != before[offset(point)])
    after
  }) catch io.Error { reason: :too_large, .. } {
    fail Flaw.too_large
  }

  changed
}

fn offset(point: Point) -> Size { header.size + point.index() }
