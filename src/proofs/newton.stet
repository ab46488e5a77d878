// Why Newton's method of differences puts each letter at its point.
part of reed_muller

// Times `stride`, this is 1 in the field.
const inverse_stride = 34

// The u of a point's x, or the v of its y.
spec fn unscatter(coordinate: Int) -> Int {
  claim 0 <= result < order

  (inverse_stride * (coordinate - order / 2)).floor_mod(order)
}

// How many letters come before row v of the triangle.
spec fn row_start(degree: Int, v: Int) -> Int {
  if v <= 0 { 0 } else { row_start(degree, v - 1) + degree + 2 - v }
}

spec fn is_row(row: [Element], letters: [Element], degree: Int, v: Int) -> Bool {
  row.size == degree + 1 - v and every u, value in row {
    index = row_start(degree, v) + u
    value == if 0 <= index < letters.size { letters[index] } else { blank }
  }
}

spec fn is_triangle(rows: [List<Element>], letters: [Element], degree: Int) -> Bool {
  rows.size == degree + 1 and every v, row in rows { is_row(row, letters, degree, v) }
}

// The forward difference of this depth at x.
spec fn difference(values: [Int], depth: Int, x: Int) -> Int {
  if depth <= 0 { return item(values, x) }
  difference(values, depth - 1, x + 1) - difference(values, depth - 1, x)
}

// Whether a value is the difference of this depth that ends with item `last`.
spec fn is_difference(value: Int, values: [Int], depth: Int, last: Int) -> Bool {
  congruent(value, difference(values, depth, last - depth))
}

// The difference of this depth at x, given all of the differences at 0. Depth 0 is the value.
spec fn advanced(steps: [Int], depth: Int, x: Int) -> Int {
  claim if depth >= steps.size { result == 0 }
  decreases x

  if x <= 0 { return item(steps, depth) }
  advanced(steps, depth, x - 1) + advanced(steps, depth + 1, x - 1)
}

spec fn across(columns: [List<Element>], v: Int) -> [Int] { columns.map(column => item(column, v)) }

spec fn is_laid(tiles: [u8], columns: [List<Element>], point: Point) -> Bool {
  item(tiles, point.index())
    == advanced(across(columns, unscatter(point.y)), 0, unscatter(point.x)).floor_mod(order)
}

proof fn row_start_formula(degree: Int, v: Int) {
  require v >= 0

  claim 2 * row_start(degree, v) == v * (2 * degree + 3 - v)

  if v > 0 { row_start_formula(degree, v - 1) }
}

proof fn rows_fit(degree: Degree, v: Int) {
  require 0 <= v <= degree + 1

  claim row_start(degree, v) <= capacity(degree)
  decreases degree + 1 - v

  if v <= degree { rows_fit(degree, v + 1) } else { row_start_formula(degree, v) }
}

proof fn advancing_retraces(values: [Int], steps: [Int], depth: Int, x: Int) {
  require every j, step in steps { is_difference(step, values, j, j) }
  require depth >= 0, x >= 0, depth + x < steps.size

  claim congruent(advanced(steps, depth, x), difference(values, depth, x))
  decreases x

  if x > 0 {
    advancing_retraces(values, steps, depth, x - 1)
    advancing_retraces(values, steps, depth + 1, x - 1)
  }
}

proof fn later_steps_are_ignored(a: [Int], b: [Int], depth: Int, x: Int) {
  require x >= 0, every i in depth..depth + x + 1 { congruent(item(a, i), item(b, i)) }

  claim congruent(advanced(a, depth, x), advanced(b, depth, x))
  decreases x

  if x > 0 {
    later_steps_are_ignored(a, b, depth, x - 1)
    later_steps_are_ignored(a, b, depth + 1, x - 1)
  }
}
