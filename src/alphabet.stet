// Says which letter each value of the field stands for.
import ./field { Element, order }

pub data Alphabet { letters: [Char; order] }

// Returns an alphabet that has all of these letters, or none if too many of them are different.
//
// A value stands for the code point with that number, so ASCII is itself. Any letter beyond those
// takes the highest value that the text has no other use for.
pub fn covering(text: [Char]) -> Alphabet? {
  claim if result is some(found) { text.all(letter => found.letters.has(letter)) }

  var letters = [Char(0); order]
  for value in 0..order { letters[value] = Char(u8(value)) }
  for letter in text {
    if not letters.has(letter) {
      spare = try letters.find_last_where(each => not text.has(each))
      letters[spare] = letter
    }
  }

  Alphabet { letters }
}

// Returns the value of each letter, or none if one of them isn't in the alphabet.
pub fn Alphabet.spell(self, text: [Char]) -> List<Element>? {
  claim (result is not none) == text.all(letter => @letters.has(letter))
  claim if result is some(values) {
    values.size == text.size and every i, value in values { @letters[value] == text[i] }
  }

  var values = List<Element>()
  for letter in text { values.push(try @letters.find(letter)) }
  values
}

fn values_of(text: Str) -> List<Element>? {
  (try covering(text.char_list())).spell(text.char_list())
}

expect values_of("Hi!") == [72, 105, 33]
expect values_of("é🙂é") == [156, 155, 156]
expect values_of("é\u{9c}") == [155, 156]

test "an alphabet covers any short text" (text: Text) {
  expect (values_of(text) is not none) == (Set.of(text.char_list()).size <= 157)
}

test "there's room for 157 different letters, and no more" {
  letters = List.filled_by(158, i => Char.of(u32(i * 3)) else panic("it's a code point"))
  expect covering(letters[..157])?.spell(letters[..157]) is not none
  expect covering(letters) is none
}
