// Why the decoder finds the errors, if there are few enough.
//
// With e errors, their transform is a sum of e geometric sequences, and so are the misses of any
// recurrence along it. Such a sum can't be zero e times running, unless it stays zero. So a
// recurrence that gets e terms right gets them all right.
part of reed_solomon

// How many of the first `end` weights aren't zero.
spec fn nonzero_count(weights: [Int], end: Int) -> Int {
  range_list(0, end).count(i => not congruent(item(weights, i), 0))
}

// Whether the terms before `end` are the transform of these weights, from `start` on.
spec fn follows(terms: [Int], end: Int, weights: [Int], start: Int) -> Bool {
  every n in 0..end { congruent(item(terms, n), transform(weights, start + n)) }
}

// The weights whose transform is a's, less a multiple of b's from `delay` terms before.
spec fn less_delayed(a: [Int], factor: Int, b: [Int], delay: Int) -> [Int] {
  claim result.size == a.size

  range_list(0, a.size).map(i => item(a, i) - factor * item(b, i) * unit(i * delay))
}

proof fn transform_less_delayed(a: [Int], factor: Int, b: [Int], delay: Int, n: Int) {
  require a.size == b.size

  claim congruent(
    transform(less_delayed(a, factor, b, delay), n),
    transform(a, n) - factor * transform(b, n - delay),
  )

  whole = less_delayed(a, factor, b, delay)
  prove every i in 0..a.size {
    congruent(
      item(whole, i) * unit(-i * n),
      item(a, i) * unit(-i * n) - factor * (item(b, i) * unit(-i * (n - delay))),
    )
  } by {
    field.exponents_add(i * delay, -i * n)
  }

  field.sums_combine(
    a.size,
    i => item(whole, i) * unit(-i * n),
    1,
    i => item(a, i) * unit(-i * n),
    -factor,
    i => item(b, i) * unit(-i * (n - delay)),
  )
}

// Each geometric sequence is canceled in turn, which costs one term of the run of zeros.
proof fn zeros_go_on(weights: [Int], end: Int, from: Int, to: Int, n: Int) {
  require 0 <= end <= weights.size, every i in end..weights.size { congruent(weights[i], 0) }
  require to - from >= nonzero_count(weights, end), from <= n
  require every m in from..to { congruent(transform(weights, m), 0) }

  claim congruent(transform(weights, n), 0)
  decreases (end, n - from)

  if end == 0 {
    prove every i in 0..weights.size { congruent(item(weights, i) * unit(-i * n), 0) }

    field.sums_combine(weights.size, i => item(weights, i) * unit(-i * n), 0, i => i, 0, i => i)
  } else if congruent(weights[end - 1], 0) {
    zeros_go_on(weights, end - 1, from, to, n)
  } else if n >= to {
    ratio = unit(1 - end)
    rest = less_delayed(weights, ratio, weights, 1)
    prove every i in 0..weights.size {
      if i == end - 1 or congruent(weights[i], 0) { congruent(rest[i], 0) }
    } by {
      field.exponents_add(1 - end, i)
      field.unit_period(0)
      field.no_zero_divisors(weights[i], 1 - ratio * unit(i))
    }

    prove nonzero_count(rest, end - 1) <= nonzero_count(weights, end - 1)
    prove every m in from + 1..to { congruent(transform(rest, m), 0) } by {
      transform_less_delayed(weights, ratio, weights, 1, m)
    }

    zeros_go_on(rest, end - 1, from + 1, to, n)
    zeros_go_on(weights, end, from, to, n - 1)
    transform_less_delayed(weights, ratio, weights, 1, n)
  }
}

// The weights whose transform is the misses of a recurrence's first `count` weights.
spec fn miss_weights(weights: [Int], recurrence: [Int], count: Int) -> [Int] {
  claim result.size == weights.size

  if count <= 0 { return weights }
  less_delayed(
    miss_weights(weights, recurrence, count - 1),
    item(recurrence, count - 1),
    weights,
    count,
  )
}

proof fn zero_weights_stay_zero(weights: [Int], recurrence: [Int], count: Int, i: Int) {
  require 0 <= i < weights.size, congruent(weights[i], 0)

  claim congruent(miss_weights(weights, recurrence, count)[i], 0)

  if count > 0 { zero_weights_stay_zero(weights, recurrence, count - 1, i) }
}

proof fn misses_are_a_transform(
  weights: [Int],
  start: Int,
  recurrence: [Int],
  terms: [Int],
  n: Int,
  count: Int,
) {
  require follows(terms, n, weights, start), count <= n

  claim congruent(
    transform(weights, start + n) - prediction(recurrence, terms, n, count),
    transform(miss_weights(weights, recurrence, count), start + n),
  )

  if count > 0 {
    misses_are_a_transform(weights, start, recurrence, terms, n, count - 1)
    factor = item(recurrence, count - 1)
    before = miss_weights(weights, recurrence, count - 1)
    transform_less_delayed(before, factor, weights, count, start + n)
  }
}

// A recurrence that has got as many terms right as there are errors gets the next one right too.
proof fn prediction_is_true(weights: [Int], start: Int, recurrence: [Int], terms: [Int], n: Int) {
  require follows(terms, n, weights, start), fits(recurrence, terms, n)
  require n >= recurrence.size + nonzero_count(weights, weights.size)

  claim congruent(prediction(recurrence, terms, n, recurrence.size), transform(weights, start + n))

  misses = miss_weights(weights, recurrence, recurrence.size)
  prove every i in 0..weights.size {
    if congruent(weights[i], 0) { congruent(misses[i], 0) }
  } by {
    zero_weights_stay_zero(weights, recurrence, recurrence.size, i)
  }

  prove every m in start + recurrence.size..start + n { congruent(transform(misses, m), 0) } by {
    misses_are_a_transform(weights, start, recurrence, terms, m - start, recurrence.size)
  }

  zeros_go_on(misses, weights.size, start + recurrence.size, start + n, start + n)
  misses_are_a_transform(weights, start, recurrence, terms, n, recurrence.size)
}

// The recurrence that the algorithm finds is no longer than the number of errors.
proof fn recurrence_is_short(weights: [Int], start: Int, terms: [Int], size: Int) {
  require follows(terms, terms.size, weights, start)
  require size == 0 or any other: List<Element> { is_misled(other, terms, size - 1) }

  claim size <= nonzero_count(weights, weights.size)

  prove every other: List<Element> {
    if size > nonzero_count(weights, weights.size) and is_misled(other, terms, size - 1) {
      size == 0
    }
  } by {
    prediction_is_true(weights, start, other, terms, other.size + size - 1)
  }
}

proof fn running_on_fits(recurrence: [Int], terms: [Int], next: Int) {
  require fits(recurrence, terms, terms.size)
  require congruent(next, prediction(recurrence, terms, terms.size, recurrence.size))

  claim fits(recurrence, terms + [next], terms.size + 1)
}

proof fn recurrence_stays_true(
  weights: [Int],
  start: Int,
  recurrence: [Int],
  terms: [Int],
  known: Int,
) {
  require follows(terms, known, weights, start), fits(recurrence, terms, terms.size)
  require known >= recurrence.size + nonzero_count(weights, weights.size)

  claim follows(terms, terms.size, weights, start)
  decreases terms.size - known

  if known < terms.size {
    prediction_is_true(weights, start, recurrence, terms, known)
    recurrence_stays_true(weights, start, recurrence, terms, known + 1)
  }
}

// A byte that's outside the field may be wrong and yet stand for the right element.
proof fn errors_are_few(word: Word, original: [Element]) {
  claim nonzero_count(error_weights(word, original), word_size)
    <= range_list(1, order).count(t => word[t - 1] != exact_value(original, t) % order)

  field.count_by_exponent(
    i => item(word, unit(i) - 1) != exact_value(original, unit(i)) % order,
    t => item(word, t - 1) != exact_value(original, t) % order,
  )
}

proof fn high_coefficients_are_errors(
  word: Word,
  mixed: [Element],
  original: [Element],
  high: [Int],
) {
  require is_interpolation(mixed, word), original.size <= word_size, high == mixed[original.size..]

  claim follows(high, high.size, error_weights(word, original), original.size)

  prove every n in 0..high.size {
    congruent(item(high, n), transform(error_weights(word, original), original.size + n))
  } by {
    errors_add_their_transform(word, mixed, original, original.size + n)
  }
}

proof fn transform_repeats(weights: [Int], n: Int) {
  claim transform(weights, n + word_size) == transform(weights, n)

  prove every i in 0..weights.size { unit(-i * (n + word_size)) == unit(-i * n) }
}
