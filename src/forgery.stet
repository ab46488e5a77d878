// Makes the mosaic that a forger swaps tiles in from.
import ./header { Header }
import ./reed_muller
import ./refusal { Refusal, too_few_letters }

// Whether these tiles, under this header, say the letters and then nothing but spaces.
pub spec fn is_forgery(tiles: [u8], found: Header, letters: [Char]) -> Bool {
  letters.size <= found.letter_count
    and found.hides(tiles, letters + range_list(letters.size, found.letter_count).map(_ => ' '))
}

// The header is out of a vandal's reach, so a forgery has to keep to its length and its alphabet.
pub fn encode(found: Header, letters: [Char]) -> List<u8> {
  claim if succeeds { is_forgery(result, found, letters) }
  claim succeeds
    == (letters.size <= found.letter_count
      and letters.all(letter => found.alphabet.letters.has(letter))
      and (letters.size == found.letter_count or found.alphabet.letters.has(' ')))

  if letters.size > found.letter_count { fail too_few_letters(found) }
  var values = found.alphabet.spell(letters)
    else fail Refusal { message: "the text has a letter that this mosaic's alphabet lacks" }
  if values.size < found.letter_count {
    space = found.alphabet.letters.find(' ') else fail no_padding(found)
    values.grow_to(found.letter_count, space)
  }

  reed_muller.encode(values, found.degree)
}

fn no_padding(header: Header) -> Refusal {
  length = header.letter_count.with_noun("letter")
  Refusal { message: "this mosaic's alphabet has no space for padding, so the text needs {length}" }
}
