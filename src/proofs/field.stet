// The laws of the field, for proofs.
part of field

pub proof fn congruent_multiples(a: Int, b: Int, factor: Int) {
  require congruent(a, b)

  claim congruent(a * factor, b * factor)
}

// This is where it matters that the order is prime.
pub proof fn no_zero_divisors(a: Int, b: Int) {
  claim congruent(a * b, 0) == (congruent(a, 0) or congruent(b, 0))

  reduced = a.floor_mod(order)
  prove congruent(reduced * b, 0) == (reduced == 0 or congruent(b, 0)) by { cases reduced }
}

proof fn undoes_multiplying(a: Element, b: Element) {
  require b != 0

  claim congruent(multiply(a, inverses[b]) * b, a)

  inverses_are_right(b)
}

// The generator's powers repeat after 156 steps, and no sooner.
pub proof fn unit_period(a: Int) {
  claim (unit(a) == 1) == (a % unit_count == 0)
  claim unit(a + unit_count) == unit(a)
}

proof fn next_unit(a: Int) {
  claim congruent(unit(a + 1), unit(a) * generator)

  i = a.floor_mod(unit_count)
  prove congruent(generator_powers[(i + 1) % unit_count], generator_powers[i] * generator) by {
    cases i
  }
}

pub proof fn exponents_add(a: Int, b: Int) {
  claim congruent(unit(a) * unit(b), unit(a + b))
  decreases b.floor_mod(unit_count)

  if b % unit_count != 0 {
    exponents_add(a, b - 1)
    next_unit(b - 1)
  }
}

// The generator's powers are the elements but zero, in another order.
pub proof fn count_by_exponent(by_exponent: fn(Int) -> Bool, by_element: fn(Int) -> Bool) {
  require every i in 0..unit_count { by_exponent(i) == by_element(unit(i)) }

  claim range_list(0, unit_count).count(by_exponent) == range_list(1, order).count(by_element)

  units = range_list(0, unit_count).map(i => unit(i))
  prove is_permutation(units, range_list(1, order))
  prove units.count(by_element) == range_list(1, order).count(by_element)
}

// Adding a multiple of one row of terms to another does the same to their sums.
pub proof fn sums_combine(
  count: Int,
  whole: fn(Int) -> Int,
  a: Int,
  first: fn(Int) -> Int,
  b: Int,
  second: fn(Int) -> Int,
) {
  require every i in 0..count { congruent(whole(i), a * first(i) + b * second(i)) }

  claim congruent(
    range_list(0, count).sum(whole),
    a * range_list(0, count).sum(first) + b * range_list(0, count).sum(second),
  )
  decreases count

  if count > 0 { sums_combine(count - 1, whole, a, first, b, second) }
}

// What dividing by b multiplies by.
pub spec fn reciprocal(b: Int) -> Int {
  opaque

  claim if 0 < b < order { congruent(result * b, 1) } by { inverses_are_right(b) }

  if 0 < b < order { inverses[b] } else { 0 }
}

proof fn inverses_are_right(b: Int) {
  claim if 0 < b < order { congruent(inverses[b] * b, 1) }
}
