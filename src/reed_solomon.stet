// Corrects a Reed-Solomon word: the values at 1, 2, ... 156 of a polynomial of low degree, some of
// which are wrong. The word leaves out the value at 0, which is the one that the restorer wants.
//
// This is Blahut's decoder. It finds the polynomial of degree 155 that goes through the whole word,
// which is the true polynomial plus one that goes through the errors. So its high coefficients come
// from the errors alone. With e errors, they follow a linear recurrence of length e, which
// Berlekamp and Massey's algorithm finds. Running that on gives the errors' low coefficients too.
part proofs/decoder, proofs/recurrence, proofs/transform

import ./field { Element, congruent, order, unit, unit_count }
import ./polynomial { exact_value, item }
import ./reed_muller { Degree }

pub const word_size = unit_count

claim word_size == 156  // README.md promises that a query reads this many tiles for each line.

// Item i is the value at i + 1. A byte that's outside the field is one more wrong value.
pub type Word = [u8; word_size]

pub data Correction {
  coefficients: List<Element>,
  values: [Element; order],  // These start with the value at 0.
}

// Returns how many wrong values a word can have, and still be corrected.
pub fn correction_limit(degree: Degree) -> Size { (word_size - degree - 1) / 2 }

// Whether the word is this polynomial's, apart from fewer errors than half the code's distance.
pub spec fn is_within_limit(word: Word, coefficients: [Element], degree: Degree) -> Bool {
  errors = range_list(1, order).count(t => word[t - 1] != exact_value(coefficients, t) % order)
  coefficients.size == degree + 1 and 2 * errors < word_size - degree
}

// Returns the polynomial of at most this degree that's within the correction limit of the word, or
// none if there isn't one.
pub fn correct(word: Word, degree: Degree) -> Correction? {
  claim if result is some(found) {
    is_within_limit(word, found.coefficients, degree) and found.values[0] == found.coefficients[0]
  }

  claim every original: List<Element> {
    if is_within_limit(word, original, degree) {
      result is some(found) and found.coefficients == original
    }
  }

  claim if result is some(found) {
    every t in 0..order {
      found.values[t] == exact_value(found.coefficients, t) % order
    }
  }

  claim never panics
  claim terminates

  coefficients = propose(word, degree)
  correction = Correction { values: polynomial.values(coefficients), coefficients }
  if correction.error_count(word) > correction_limit(degree) { return none }
  correction
}

pub fn Correction.changes(self, word: Word, index: Size) -> Bool {
  require index < word_size

  word[index] != @values[index + 1]
}

pub fn Correction.error_count(self, word: Word) -> Size {
  claim result == range_list(1, order).count(t => word[t - 1] != @values[t])

  var count = 0
  for index in 0..word_size {
    invariant count == range_list(1, index + 1).count(t => word[t - 1] != @values[t])

    count += Int(@changes(word, index))
  }

  count
}

// Returns the true coefficients if the word is within its limit, and meaningless ones if it isn't.
fn propose(word: Word, degree: Degree) -> List<Element> {
  claim result.size == degree + 1
  claim every original: List<Element> {
    if is_within_limit(word, original, degree) { result == original }
  }

  mixed = interpolate(word)
  var errors = copy mixed[degree + 1..]
  recurrence = shortest_recurrence(errors)

  // Since x^156 is x^0 at every point of the word, the low coefficients come after the high ones.
  var coefficients = List<Element>()
  spec high = mixed[degree + 1..]
  for power in 0..degree + 1 {
    invariant coefficients.size == power and errors.size == high.size + power
    invariant every i in 0..power { congruent(coefficients[i], mixed[i] - errors[high.size + i]) }

    error = next_term(recurrence, errors)
    proof running_on_fits(recurrence, errors, error)
    errors.push(error)
    coefficients.push(field.subtract(mixed[power], error))
  }

  // With e errors, the recurrence is no longer than e, and it fits at least 2e of their terms.
  prove every original: List<Element> {
    if is_within_limit(word, original, degree) { coefficients == original }
  } by {
    weights = error_weights(word, original)
    errors_are_few(word, original)
    high_coefficients_are_errors(word, mixed, original, high)
    recurrence_is_short(weights, degree + 1, high, recurrence.size)
    recurrence_stays_true(weights, degree + 1, recurrence, errors, high.size)
    prove every i in 0..degree + 1 { coefficients[i] == original[i] } by {
      errors_add_their_transform(word, mixed, original, i)
      transform_repeats(weights, i)
    }
  }

  coefficients
}

// Returns the coefficients of the polynomial that goes through the whole word. This is an inverse
// Fourier transform, in which dividing by 156 is negating.
fn interpolate(word: Word) -> List<Element> {
  claim is_interpolation(result, word)

  by_exponent = List.filled_by(word_size, i => Element(word[field.generator_power(i) - 1] % order))
  sums = polynomial.values(by_exponent)
  prove every power in 0..word_size {
    congruent(sums[unit(-power)], transform(in_exponent_order(word), power))
  } by {
    transform_is_value(by_exponent, power, 0)
    prove by_exponent == in_exponent_order(word)
  }

  List.filled_by(word_size, power => field.subtract(0, sums[field.generator_power(-power)]))
}

// A recurrence gives each term as a weighted sum of those before it. The first weight is for the
// latest of them.
fn next_term(recurrence: [Element], terms: [Element]) -> Element {
  require recurrence.size <= terms.size <= word_size

  claim congruent(result, prediction(recurrence, terms, terms.size, recurrence.size))

  var sum = 0
  for back, weight in recurrence { sum += weight * terms[terms.size - 1 - back] }

  sum % order
}

// Berlekamp and Massey's algorithm. When the recurrence misses a term, it's mended with a multiple
// of the one that was in use before it last grew, whose own miss cancels this one.
fn shortest_recurrence(terms: [Element]) -> List<Element> {
  require terms.size <= word_size

  claim result.size <= terms.size and fits(result, terms, terms.size)
  claim result.is_empty() or any other: List<Element> { is_misled(other, terms, result.size - 1) }

  var recurrence = List<Element>(), earlier = List<Element>()
  var earlier_miss: Element = 1, earlier_at = -1
  for at, term in terms {
    // Each recurrence fits the terms up to where it was last tried, and the earlier one missed
    // there.
    invariant fits(recurrence, terms, at) and fits(earlier, terms, earlier_at)
    invariant recurrence.size + earlier.size == earlier_at + 1
    invariant if recurrence.is_empty() {
      earlier_at == -1
    } else {
      congruent(miss_at(earlier, terms, earlier_at), earlier_miss)
    }

    miss = field.subtract(term, next_term(recurrence, terms[..at]))
    proof later_terms_are_ignored(recurrence, terms[..at], terms, at, recurrence.size)
    if miss == 0 { continue }

    scale = field.divide(miss, earlier_miss)
    mended = mend(recurrence, earlier, scale, at - earlier_at)
    prove fits(mended, terms, at + 1) by {
      if not recurrence.is_empty() {
        misses_cancel(mended, recurrence, earlier, scale, terms, earlier_at, at)
      }
    }

    if mended.size > recurrence.size {
      earlier = recurrence
      earlier_miss = miss
      earlier_at = at
    }

    recurrence = mended
  }

  // It's only this long because the earlier one went that far before it missed.
  prove recurrence.is_empty() or is_misled(earlier, terms, recurrence.size - 1)
  recurrence
}

// Returns a recurrence that also predicts `scale` times what `earlier` missed by, `gap` terms ago.
fn mend(recurrence: [Element], earlier: [Element], scale: Element, gap: Size) -> List<Element> {
  require 1 <= gap <= word_size - earlier.size

  claim result.size == max(recurrence.size, gap + earlier.size)
  claim is_mended(result, recurrence, earlier, scale, gap)

  var mended = copy recurrence
  mended.grow_to(gap + earlier.size, 0)
  mended[gap - 1] = field.add(mended[gap - 1], scale)
  for i, weight in earlier {
    mended[gap + i] = field.subtract(mended[gap + i], field.multiply(scale, weight))
  }

  mended
}
