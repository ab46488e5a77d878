// Why the encoder's tiles are a polynomial of its degree along every line.
//
// Each tile is a sum of terms C(u, i) C(v, j) steps[i][j], where C is a binomial coefficient and
// i + j is at most the degree. Along a line, u and v are linear, so a term has degree i + j.
part of reed_muller

spec fn binomial(x: Int, j: Int) -> Int {
  claim if j < 0 { result == 0 }
  claim if j == 0 { result == 1 }
  decreases x

  if x <= 0 { Int(j == 0) } else { binomial(x - 1, j) + binomial(x - 1, j - 1) }
}

// The first `count` terms of Newton's formula for the difference of this depth at x.
spec fn newton_sum(steps: [Int], depth: Int, x: Int, count: Int) -> Int {
  if count <= 0 { return 0 }
  newton_sum(steps, depth, x, count - 1) + binomial(x, count - 1) * item(steps, depth + count - 1)
}

proof fn binomial_ratio(x: Int, j: Int) {
  require x >= 0

  claim j * binomial(x, j) == (x - j + 1) * binomial(x, j - 1)
  decreases x

  if x > 0 {
    binomial_ratio(x - 1, j)
    binomial_ratio(x - 1, j - 1)
  }
}

proof fn pascals_rule(steps: [Int], depth: Int, x: Int, count: Int) {
  require x >= 0

  claim newton_sum(steps, depth, x + 1, count)
    == newton_sum(steps, depth, x, count) + newton_sum(steps, depth + 1, x, count - 1)
  claim newton_sum(steps, depth, 0, count) == if count > 0 { item(steps, depth) } else { 0 }

  if count > 0 { pascals_rule(steps, depth, x, count - 1) }
}

proof fn newtons_formula(steps: [Int], depth: Int, x: Int) {
  require x >= 0

  claim advanced(steps, depth, x) == newton_sum(steps, depth, x, steps.size - depth)
  decreases x

  pascals_rule(steps, depth, max(x - 1, 0), steps.size - depth)
  if x > 0 {
    newtons_formula(steps, depth, x - 1)
    newtons_formula(steps, depth + 1, x - 1)
  }
}

// The polynomial a + factor b.
spec fn plus_multiple(a: [Int], factor: Int, b: [Int]) -> [Int] {
  claim result.size == max(a.size, b.size)
  decreases a.size + b.size

  if a.is_empty() and b.is_empty() { return [] }
  [item(a, 0) + factor * item(b, 0)]
    + plus_multiple(a[min(1, a.size)..], factor, b[min(1, b.size)..])
}

proof fn plus_multiple_value(a: [Int], factor: Int, b: [Int], t: Int) {
  claim exact_value(plus_multiple(a, factor, b), t)
    == exact_value(a, t) + factor * exact_value(b, t)
  decreases a.size + b.size

  if a.size + b.size > 0 {
    plus_multiple_value(a[min(1, a.size)..], factor, b[min(1, b.size)..], t)
  }
}

// The polynomial (base + rate t) p.
spec fn times_linear(p: [Int], base: Int, rate: Int) -> [Int] {
  opaque

  claim result.size == p.size + 1

  plus_multiple(plus_multiple([], base, p), rate, [0] + p)
}

proof fn times_linear_value(p: [Int], base: Int, rate: Int, t: Int) {
  claim exact_value(times_linear(p, base, rate), t) == (base + rate * t) * exact_value(p, t)

  plus_multiple_value([], base, p, t)
  plus_multiple_value(plus_multiple([], base, p), rate, [0] + p, t)
}

// The polynomial C(base + rate t, j) p.
spec fn times_binomial(p: [Int], base: Int, rate: Int, j: Int) -> [Int] {
  claim result.size == p.size + max(j, 0)

  if j <= 0 { return p }
  undivided = times_linear(times_binomial(p, base, rate, j - 1), base - j + 1, rate)
  plus_multiple([], field.reciprocal(j), undivided)
}

proof fn times_binomial_value(p: [Int], base: Int, rate: Int, j: Int, t: Int, x: Int) {
  require 0 <= j < order, x >= 0, congruent(x, base + rate * t)

  claim congruent(
    exact_value(times_binomial(p, base, rate, j), t),
    binomial(x, j) * exact_value(p, t),
  )

  if j > 0 {
    before = times_binomial(p, base, rate, j - 1)
    undivided = times_linear(before, base - j + 1, rate)
    value = exact_value(p, t)
    times_binomial_value(p, base, rate, j - 1, t, x)
    times_linear_value(before, base - j + 1, rate, t)
    binomial_ratio(x, j)

    // This is j times the term that's wanted, and j is below the order, so it can be divided out.
    prove congruent(exact_value(undivided, t), j * binomial(x, j) * value)
    plus_multiple_value([], field.reciprocal(j), undivided, t)
    field.congruent_multiples(
      exact_value(undivided, t),
      j * binomial(x, j) * value,
      field.reciprocal(j),
    )
    field.congruent_multiples(field.reciprocal(j) * j, 1, binomial(x, j) * value)
  }
}

// The first `count` terms of Newton's formula at base + rate t, where each step is a polynomial.
spec fn newton_polynomial(steps: [List<Int>], base: Int, rate: Int, count: Int) -> [Int] {
  if count <= 0 or count > steps.size { return [] }
  term = times_binomial(steps[count - 1], base, rate, count - 1)
  plus_multiple(newton_polynomial(steps, base, rate, count - 1), 1, term)
}

proof fn newton_polynomial_size(steps: [List<Int>], base: Int, rate: Int, count: Int) {
  require every j, step in steps { step.size + j <= steps.size }

  claim newton_polynomial(steps, base, rate, count).size <= steps.size

  if count > 0 { newton_polynomial_size(steps, base, rate, count - 1) }
}

proof fn newton_polynomial_value(
  steps: [List<Int>],
  values: [Int],
  base: Int,
  rate: Int,
  count: Int,
  t: Int,
  x: Int,
) {
  require count <= steps.size <= order, x >= 0, congruent(x, base + rate * t)
  require every j, step in steps { congruent(exact_value(step, t), item(values, j)) }

  claim congruent(
    exact_value(newton_polynomial(steps, base, rate, count), t),
    newton_sum(values, 0, x, count),
  )

  if count > 0 {
    j = count - 1
    newton_polynomial_value(steps, values, base, rate, j, t, x)
    times_binomial_value(steps[j], base, rate, j, t, x)
    term = times_binomial(steps[j], base, rate, j)
    plus_multiple_value(newton_polynomial(steps, base, rate, j), 1, term, t)
  }
}

// A column, as a polynomial in t where v is base + rate t.
spec fn column_polynomial(steps: [Element], base: Int, rate: Int) -> [Int] {
  opaque

  claim result.size <= steps.size by {
    newton_polynomial_size(constants(steps), base, rate, steps.size)
  }

  newton_polynomial(constants(steps), base, rate, steps.size)
}

spec fn constants(values: [Int]) -> [List<Int>] { values.map(value => [value]) }

proof fn column_polynomial_value(steps: [Element], base: Int, rate: Int, t: Int, v: Int) {
  require steps.size <= order, v >= 0, congruent(v, base + rate * t)

  claim congruent(exact_value(column_polynomial(steps, base, rate), t), advanced(steps, 0, v))

  newton_polynomial_value(constants(steps), steps, base, rate, steps.size, t, v)
  newtons_formula(steps, 0, v)
}

// The same polynomial, with its coefficients in the field, and padded to this size.
spec fn reduced(p: [Int], size: Int) -> [Element] {
  claim result.size == max(size, 0)
  decreases size

  if size <= 0 { return [] }
  [Element(item(p, 0).floor_mod(order))] + reduced(p[min(1, p.size)..], size - 1)
}

proof fn reduced_value(p: [Int], size: Int, t: Int) {
  require p.size <= size

  claim congruent(exact_value(reduced(p, size), t), exact_value(p, t))
  decreases size

  if size > 0 {
    rest = p[min(1, p.size)..]
    reduced_value(rest, size - 1, t)
  }
}

proof fn lines_are_polynomials(
  tiles: [u8],
  columns: [List<Element>],
  steps: [List<Element>],
  degree: Degree,
) {
  require steps.size == degree + 1, columns.size == degree + 1
  require every i, column in steps { column.size == degree + 1 - i }
  require every i in 0..degree + 1 {
    every v in 0..order { congruent(item(columns[i], v), advanced(steps[i], 0, v)) }
  }

  require every point: Point { is_laid(tiles, columns, point) }

  claim has_degree(tiles, degree)

  prove every line: Line {
    any coefficients: List<Element> {
      coefficients.size == degree + 1 and runs_along(tiles, line, coefficients)
    }
  } by {
    (right, down) = line.step()
    (u_base, u_rate) = (unscatter(line.start.x), inverse_stride * right)
    (v_base, v_rate) = (unscatter(line.start.y), inverse_stride * down)
    inner = steps.map(column => column_polynomial(column, v_base, v_rate))
    outer = newton_polynomial(inner, u_base, u_rate, degree + 1)
    newton_polynomial_size(inner, u_base, u_rate, degree + 1)
    found = reduced(outer, degree + 1)
    prove every t in 0..order {
      item(tiles, line.point(t).index()) == exact_value(found, t) % order
    } by {
      (u, v) = (unscatter(line.point(t).x), unscatter(line.point(t).y))
      prove every i, p in inner { congruent(exact_value(p, t), item(across(columns, v), i)) } by {
        column_polynomial_value(steps[i], v_base, v_rate, t, v)
      }

      newton_polynomial_value(inner, across(columns, v), u_base, u_rate, degree + 1, t, u)
      newtons_formula(across(columns, v), 0, u)
      reduced_value(outer, degree + 1, t)
      prove is_laid(tiles, columns, line.point(t))
    }
  }
}
