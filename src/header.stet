// The start of a mosaic's file. Numbers are little-endian.
//
//     8 bytes        "MOSAIC1\n"
//     1 byte         the degree
//     2 bytes        how many letters the inscription has
//     157 x 4 bytes  the code point that each value stands for
//     4 bytes        the CRC-32 of all the above
//
// A byte for each tile follows, row by row. The tiles have no checksum, as they're there to be
// damaged, but the header needs one because the code doesn't protect it.
import crc
import ./alphabet { Alphabet }
import ./field { order }
import ./plane { tile_count }
import ./reed_muller { Degree, capacity }

pub const signature = "MOSAIC1\n"

const degree_at = 8
const letter_count_at = degree_at + 1
const alphabet_at = letter_count_at + 2
const checksum_at = alphabet_at + 4 * order

pub const size = checksum_at + 4
pub const file_size = size + tile_count

pub data Header { degree: Degree, letter_count: Size, alphabet: Alphabet }
  where 1 <= letter_count <= capacity(degree)

pub table Flaw | message: Str {
  not_a_mosaic | "isn't a mosaic"
  too_large    | "is too large to be a mosaic"
  wrong_size   | "has been cut short or added to, so its tiles can't be found"
  bad_header   | "has a damaged header, and only damaged tiles can be restored"
}

pub fn Header.encode(self) -> List<u8> {
  var bytes = copy signature.bytes
  bytes.push(u8(@degree))
  bytes.put_le16(u16(@letter_count))
  for letter in @alphabet.letters { bytes.put_le32(u32(Int(letter))) }
  bytes.put_le32(crc.crc32(0, bytes))
  bytes
}

// Reads the header from the first bytes of a file that has `total_size` bytes in all.
pub fn decode(bytes: [u8], total_size: Size) -> Header fails Flaw {
  claim never panics

  if not bytes.starts_with(signature) { fail :not_a_mosaic }
  if total_size != file_size or bytes.size < size { fail :wrong_size }
  if bytes.load_le32(checksum_at) != crc.crc32(0, bytes[..checksum_at]) { fail :bad_header }

  degree = Degree.of(bytes[degree_at]) else fail :bad_header
  letter_count = Int(bytes.load_le16(letter_count_at))
  if not (1 <= letter_count <= capacity(degree)) { fail :bad_header }

  var letters = [Char(0); order]
  for value in 0..order {
    letters[value] = Char.of(bytes.load_le32(alphabet_at + 4 * value)) else fail :bad_header
  }

  Header { degree, letter_count, alphabet: Alphabet { letters } }
}
