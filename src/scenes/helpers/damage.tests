// The kinds of damage that tests choose from.
import ../../header

pub table Act | arguments: Str {
  scratch     | "scratch m"
  splash      | "splash m --letter 1"
  repaint     | "repaint m --percent 30"
  forge       | "forge m Veni"
}

// Something that can happen to a mosaic's file.
pub type Mishap =
  | header_byte(at: HeaderSize, flipped: u8)
  | tile_run(from: FileSize, to: FileSize, value: u8)
  | cut_short(size: FileSize)
  | added_to(List<u8>)
  | written_over(from: HeaderSize, text: Text)

// As a position, the largest of these is the first tile's.
pub type HeaderSize = Int where 0 <= it <= header.size
pub type FileSize = Int where 0 <= it <= header.file_size

pub fn Mishap.befall(self, whole: [u8]) -> List<u8> {
  var bytes = copy whole
  match self {
    :header_byte(at, flipped) => bytes[at] ^= flipped
    :tile_run(from, to, value) => for at in max(from, header.size)..to { bytes[at] = value }
    :cut_short(size) => bytes.truncate(size)
    :added_to(extra) => bytes.extend(extra)
    :written_over(from, text) => bytes = concat([whole[..from], text])
  }

  bytes
}
