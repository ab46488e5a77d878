// Takes the user's text as letters, and chooses a degree that has room for them.
import io
import system
import ./reed_muller { Degree, capacity, max_degree }
import ./refusal { Refusal }

// A lower degree would correct only a few more tiles.
const usual_degree = 12

pub fn from_argument(text: Str) -> List<Char> { decode(system.raw_name_bytes(text)) }

// Standard input loses its last line ending.
pub fn from_input() -> List<Char> {
  // A letter takes at most four bytes, and a line ending two.
  input = io.read_stdin(4 * capacity(max_degree) + 2) catch io.Error { reason: :too_large, .. } {
    fail too_long(max_degree)
  }

  decode(input.strip_suffix("\r\n") else input.strip_suffix("\n") else input[..])
}

fn decode(bytes: [u8]) -> List<Char> {
  claim if succeeds {
    bytes.utf8() is some(decoded) and result == decoded.char_list()
  }

  decoded = bytes.utf8() else fail Refusal { message: "the text isn't UTF-8" }
  if decoded.is_empty() { fail Refusal { message: "the text is empty" } }
  decoded.char_list()
}

pub fn choose_degree(letter_count: Size, requested: Degree?) -> Degree {
  for degree in (requested else usual_degree)..=(requested else max_degree) {
    if letter_count <= capacity(degree) { return degree }
  }

  fail too_long(requested else max_degree)
}

fn too_long(degree: Degree) -> Refusal {
  room = capacity(degree).with_noun("letter")
  Refusal { message: "the text is too long: degree {degree} holds {room}" }
}
