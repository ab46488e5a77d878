import random
import ./reed_muller { max_degree }

fn random_polynomial(edit rng: random.Rng, degree: Degree) -> List<Element> {
  List.filled_by(degree + 1, _ => Element(rng.below(order)))
}

fn word_of(coefficients: [Element]) -> Word {
  var word = [u8(0); word_size]
  for i, value in polynomial.values(coefficients)[1..] { word[i] = u8(value) }
  word
}

// Gives this many items another value, which may be outside the field.
fn with_errors(edit rng: random.Rng, take word: Word, count: Size) -> Word {
  for i in rng.sample(List.filled_by(word_size, i => i), count) {
    word[i] = word[i] +% u8(rng.between(1, 255))
  }

  word
}

test "the limit is just under half of the distance between two words" {
  expect correction_limit(0) == 77 and correction_limit(1) == 77 and correction_limit(2) == 76
  expect correction_limit(12) == 71 and correction_limit(max_degree) == 38
}

test "at every degree, every number of errors up to the limit is corrected" {
  set_time_limit(120s)
  var rng = random.new(1)
  for degree in 0..=max_degree {
    coefficients = random_polynomial(edit rng, degree)
    clean = word_of(coefficients)
    for count in 0..=correction_limit(degree) {
      word = with_errors(edit rng, clean, count)
      correction = correct(word, degree) else panic("{count} errors at degree {degree}")
      expect correction.coefficients == coefficients and correction.error_count(word) == count
    }
  }
}

test "one error more than the limit is too many" (degree: Degree, seed: u32) {
  var rng = random.new(seed)
  clean = word_of(random_polynomial(edit rng, degree))
  expect correct(with_errors(edit rng, clean, correction_limit(degree) + 1), degree) is none
}

// Damage with a pattern makes the recurrence grow in jumps, which random errors seldom do.
test "errors that follow another polynomial are corrected" (
  degree: Degree,
  rival: List<Element>,
  start: Element,
  stride: Element,
  seed: u32,
) {
  var rng = random.new(seed)
  coefficients = random_polynomial(edit rng, degree)
  var word = word_of(coefficients)
  offsets = word_of(rival)
  for n in 0..correction_limit(degree) {
    i = (start + n * stride) % word_size
    word[i] = u8(field.add(word[i], offsets[i]))
  }

  expect correct(word, degree)?.coefficients == coefficients
}

// At degree 0, the plain decoder just counts each value.
test "a constant is found exactly when 79 of the values have it" (count: Element, other: u8) {
  var word = [u8(7); word_size]
  word[..count].fill(other)
  winner = word.first_where(value => value < order and word.count(each => each == value) >= 79)
  expect correct(word, 0).map(correction => u8(correction.values[0])) == winner.map(value => value)
}
