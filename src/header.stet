// The start of a mosaic's file. Numbers are little-endian.
//
//     8 bytes        "MOSAIC1\n"
//     1 byte         the degree
//     2 bytes        how many letters the inscription has
//     157 x 4 bytes  the code point that each value stands for
//     4 bytes        the CRC-32 of all the above
//
// A byte for each tile follows, row by row. The tiles have no checksum, as they're there to be
// damaged, but the header needs one because the code doesn't protect it.
import crc
import ./alphabet { Alphabet }
import ./field { order }
import ./plane { tile_count }
import ./polynomial { item }
import ./reed_muller { Degree, capacity, has_degree, letter_point }

const signature = "MOSAIC1\n"

const degree_at = 8
const letter_count_at = degree_at + 1
const alphabet_at = letter_count_at + 2
const checksum_at = alphabet_at + 4 * order

pub const size = checksum_at + 4
pub const file_size = size + tile_count

pub data Header { degree: Degree, letter_count: Size, alphabet: Alphabet }
  where 1 <= letter_count <= capacity(degree)

pub table Flaw | message: Str {
  not_a_mosaic | "isn't a mosaic"
  too_large    | "is too large to be a mosaic"
  wrong_size   | "has been cut short or added to, so its tiles can't be found"
  bad_header   | "has a damaged header, and only damaged tiles can be restored"
}

// Whether these are the undamaged tiles of a mosaic that has this header and this inscription.
pub spec fn Header.hides(self, tiles: [u8], text: [Char]) -> Bool {
  has_degree(tiles, @degree) and text.size == @letter_count and every index, letter in text {
    value = item(tiles, letter_point(@degree, index).index())
    0 <= value < order and @alphabet.letters[value] == letter
  }
}

// Whether these bytes start with this header, in the layout above.
pub spec fn Header.is_start_of(self, bytes: [u8]) -> Bool {
  bytes.size >= size
    and bytes.starts_with(signature)
    and bytes[degree_at] == @degree
    and bytes.load_le16(letter_count_at) == @letter_count
    and (every value in 0..order {
      bytes.load_le32(alphabet_at + 4 * value) == Int(@alphabet.letters[value])
    })
    and bytes.load_le32(checksum_at) == crc.crc32(0, bytes[..checksum_at])
}

pub fn Header.encode(self) -> List<u8> {
  claim result.size == size and @is_start_of(result)

  var bytes = copy signature.bytes
  bytes.push(u8(@degree))
  bytes.put_le16(u16(@letter_count))
  for letter in @alphabet.letters { bytes.put_le32(u32(Int(letter))) }
  bytes.put_le32(crc.crc32(0, bytes))
  bytes
}

// Reads the header from the first bytes of a file that has `total_size` bytes in all. This is every
// command's test of what a mosaic is.
pub fn decode(bytes: [u8], total_size: Size) -> Header fails Flaw {
  claim never panics
  claim every written: Header {
    if written.is_start_of(bytes) and total_size == file_size { succeeds and result == written }
  }

  claim if succeeds { result.is_start_of(bytes) and total_size == file_size }

  if not bytes.starts_with(signature) { fail :not_a_mosaic }
  if total_size != file_size or bytes.size < size { fail :wrong_size }
  if bytes.load_le32(checksum_at) != crc.crc32(0, bytes[..checksum_at]) { fail :bad_header }

  degree = Degree.of(bytes[degree_at]) else fail :bad_header
  letter_count = Int(bytes.load_le16(letter_count_at))
  if not (1 <= letter_count <= capacity(degree)) { fail :bad_header }

  var letters = [Char(0); order]
  for value in 0..order {
    letters[value] = Char.of(bytes.load_le32(alphabet_at + 4 * value)) else fail :bad_header
  }

  Header { degree, letter_count, alphabet: Alphabet { letters } }
}
