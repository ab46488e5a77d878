// Why interpolating a damaged word gives the true coefficients plus the transform of the errors.
part of reed_solomon

// The Fourier transform. It's a sum of geometric sequences in n, one for each weight.
spec fn transform(weights: [Int], n: Int) -> Int {
  opaque

  range_list(0, weights.size).sum(i => item(weights, i) * unit(-i * n))
}

spec fn in_exponent_order(word: Word) -> [Int] {
  range_list(0, word_size).map(i => Int(word[unit(i) - 1]) % order)
}

spec fn is_interpolation(mixed: [Element], word: Word) -> Bool {
  mixed.size == word_size
    and every n in 0..word_size { congruent(mixed[n], -transform(in_exponent_order(word), n)) }
}

// How far the word is from this polynomial at each power of the generator.
spec fn error_weights(word: Word, original: [Element]) -> [Int] {
  range_list(0, word_size).map(i => exact_value(original, unit(i)) - word[unit(i) - 1])
}

proof fn transform_is_value(weights: [Int], n: Int, from: Int) {
  require 0 <= from <= weights.size

  claim congruent(
    exact_value(weights[from..], unit(-n)) * unit(-from * n),
    range_list(from, weights.size).sum(i => item(weights, i) * unit(-i * n)),
  )
  claim if from == 0 {
    congruent(exact_value(weights, unit(-n)), transform(weights, n))
  }

  decreases weights.size - from

  if from < weights.size {
    transform_is_value(weights, n, from + 1)
    rest = exact_value(weights[from + 1..], unit(-n))
    field.exponents_add(-n, -from * n)
    field.congruent_multiples(unit(-n) * unit(-from * n), unit(-(from + 1) * n), rest)
    range_list_join(from, from + 1, weights.size)
  }
}

proof fn geometric_series(n: Int, count: Int) {
  require count >= 0

  claim congruent(
    (unit(-n) - 1) * range_list(0, count).sum(i => unit(-i * n)),
    unit(-count * n) - 1,
  )
  decreases count

  if count > 0 {
    geometric_series(n, count - 1)
    field.exponents_add(-n, -(count - 1) * n)
  }
}

// Over a whole period, the powers of any element but 1 cancel out.
proof fn powers_cancel(n: Int) {
  require -word_size < n < word_size

  claim congruent(range_list(0, word_size).sum(i => unit(-i * n)), if n == 0 { -1 } else { 0 })

  field.unit_period(-n)
  if n == 0 {
    sum_bounds(range_list(0, word_size), i => unit(-i * n), 1, 1)
  } else {
    geometric_series(n, word_size)
    field.unit_period(-word_size * n)
    field.no_zero_divisors(unit(-n) - 1, range_list(0, word_size).sum(i => unit(-i * n)))
  }
}

// The transform of a polynomial's values gives back its coefficients, negated.
proof fn transform_of_values(coefficients: [Int], n: Int) {
  require coefficients.size - word_size <= n < word_size

  claim congruent(
    range_list(0, word_size).sum(i => exact_value(coefficients, unit(i)) * unit(-i * n)),
    -item(coefficients, n),
  )
  decreases coefficients.size

  if coefficients.is_empty() {
    sum_bounds(
      range_list(0, word_size),
      i => exact_value(coefficients, unit(i)) * unit(-i * n),
      0,
      0,
    )
  } else {
    rest = coefficients[1..]
    transform_of_values(rest, n - 1)
    powers_cancel(n)
    prove every i in 0..word_size {
      congruent(
        exact_value(coefficients, unit(i)) * unit(-i * n),
        coefficients[0] * unit(-i * n) + exact_value(rest, unit(i)) * unit(-i * (n - 1)),
      )
    } by {
      field.exponents_add(i, -i * n)
    }

    field.sums_combine(
      word_size,
      i => exact_value(coefficients, unit(i)) * unit(-i * n),
      coefficients[0],
      i => unit(-i * n),
      1,
      i => exact_value(rest, unit(i)) * unit(-i * (n - 1)),
    )
  }
}

proof fn errors_add_their_transform(word: Word, mixed: [Element], original: [Element], n: Int) {
  require is_interpolation(mixed, word), original.size <= word_size, 0 <= n < word_size

  claim congruent(mixed[n], item(original, n) + transform(error_weights(word, original), n))

  errors = error_weights(word, original)
  values = in_exponent_order(word)
  transform_of_values(original, n)
  prove every i in 0..word_size {
    congruent(
      item(errors, i) * unit(-i * n),
      exact_value(original, unit(i)) * unit(-i * n) - item(values, i) * unit(-i * n),
    )
  } by {
    field.congruent_multiples(errors[i], exact_value(original, unit(i)) - values[i], unit(-i * n))
  }

  field.sums_combine(
    word_size,
    i => item(errors, i) * unit(-i * n),
    1,
    i => exact_value(original, unit(i)) * unit(-i * n),
    -1,
    i => item(values, i) * unit(-i * n),
  )
}
