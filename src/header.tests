fn sample() -> List<u8> {
  letters = alphabet.covering(['é']) else panic("there's room for one letter")
  Header { degree: 30, letter_count: 258, alphabet: letters }.encode()
}

test "the format, worked by hand" {
  expect sample().size == 643 and file_size == 25_292
  expect sample().starts_with(concat(["MOSAIC1\n", [30, 2, 1, 0, 0, 0, 0, 1, 0, 0, 0]]))
  expect sample()[635..639] == [0xe9, 0, 0, 0]
}

test "decoding undoes encoding" (degree: Degree, count: u16, letters: Alphabet) {
  header = Header { degree, letter_count: 1 + count % capacity(degree), alphabet: letters }
  expect decode(header.encode(), file_size) == header
}

test "a change to any byte is noticed" {
  for at in 0..size {
    var bytes = sample()
    bytes[at] ^= 1
    if at < 8 {
      expect decode(bytes, file_size) fails :not_a_mosaic
    } else {
      expect decode(bytes, file_size) fails :bad_header
    }
  }
}

test "an impossible number is refused, even with the right checksum" {
  (at, byte) =
    each((degree_at, 79), (degree_at, 21), (letter_count_at + 1, 2), (alphabet_at + 1, 0xd8))
  var bytes = copy sample()[..checksum_at]
  bytes[at] = u8(byte)
  bytes.put_le32(crc.crc32(0, bytes))
  expect decode(bytes, file_size) fails :bad_header
}

test "a file of another size is refused" {
  expect decode(sample(), each(file_size - 1, file_size + 1)) fails :wrong_size
  expect decode(sample()[..20], 20) fails :wrong_size
  expect decode([], 0) fails :not_a_mosaic
}
