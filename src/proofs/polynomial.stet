// Why a polynomial can't have as many roots as coefficients, unless it's zero everywhere.
part of polynomial

spec fn is_root(coefficients: [Int], x: Int) -> Bool { exact_value(coefficients, x) % order == 0 }

spec fn difference(a: [Int], b: [Int]) -> [Int] {
  claim result.size == min(a.size, b.size)

  if a.is_empty() or b.is_empty() { [] } else { [a[0] - b[0]] + difference(a[1..], b[1..]) }
}

proof fn difference_value(a: [Int], b: [Int], x: Int) {
  require a.size == b.size

  claim exact_value(difference(a, b), x) == exact_value(a, x) - exact_value(b, x)

  if a.size > 0 { difference_value(a[1..], b[1..], x) }
}

// The polynomial divided by x - r, without the remainder.
spec fn quotient(coefficients: [Int], r: Int) -> [Int] {
  claim result.size == max(coefficients.size - 1, 0)

  if coefficients.size <= 1 { return [] }
  [exact_value(coefficients[1..], r)] + quotient(coefficients[1..], r)
}

proof fn remainder_theorem(coefficients: [Int], r: Int, x: Int) {
  claim exact_value(coefficients, x) - exact_value(coefficients, r)
    == (x - r) * exact_value(quotient(coefficients, r), x)

  if coefficients.size > 1 { remainder_theorem(coefficients[1..], r, x) }
}

// Each root is divided out in turn, until no coefficients are left.
proof fn too_many_roots(coefficients: [Int], end: Int, x: Int) {
  require 1 <= end <= order
  require range_list(1, end).count(t => is_root(coefficients, t)) >= coefficients.size

  claim is_root(coefficients, x)
  decreases end

  if coefficients.size > 0 {
    r = end - 1
    if is_root(coefficients, r) {
      rest = quotient(coefficients, r)
      prove every t in 1..r { is_root(coefficients, t) == is_root(rest, t) } by {
        remainder_theorem(coefficients, r, t)
        field.no_zero_divisors(r - t, exact_value(rest, t))
      }

      too_many_roots(rest, r, x)

      // The quotient is zero at x, and the remainder is zero, so the polynomial is zero there too.
      remainder_theorem(coefficients, r, x)
    } else {
      too_many_roots(coefficients, r, x)
    }
  }
}
