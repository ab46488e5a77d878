// The Reed-Muller code, which turns letters into the values of a polynomial in two variables.
//
// A polynomial of total degree d is fixed by its values on the triangle u + v <= d. The letters
// fill that triangle row by row, and blanks fill the rest. The coordinates u and v are x and y,
// stretched and shifted to scatter the letters over the mosaic, which doesn't change the degree.
part proofs/degree, proofs/newton

import ./field { Element, congruent, order }
import ./plane { Line, Point, tile_count }
import ./polynomial { exact_value, item }

// Up to half of the field's order, a line can still lose about a quarter of its tiles.
pub const max_degree = order / 2

pub type Degree = Int where 0 <= it <= max_degree

const blank: Element = 32

// The order divided by the golden ratio, which spreads its multiples evenly.
const stride = 97

// Returns how many letters a mosaic of this degree can hold.
pub fn capacity(degree: Degree) -> Size { (degree + 1) * (degree + 2) / 2 }

// Returns the point that holds a letter. The first letter has index 0, and is in the centre.
pub fn letter_point(degree: Degree, index: Size) -> Point {
  require index < capacity(degree)

  claim unscatter(result.x) + unscatter(result.y) <= degree
  claim row_start(degree, unscatter(result.y)) + unscatter(result.x) == index
  claim never panics
  claim terminates

  var u = index, v = 0
  proof row_start_formula(degree, degree + 1)
  while u > degree - v {
    invariant 0 <= v <= degree and row_start(degree, v) + u == index
    decreases u

    u -= degree - v + 1
    v += 1
  }

  scatter(u, v)
}

// Whether each letter is the tile at its point.
pub spec fn has_letters(tiles: [u8], letters: [Element], degree: Degree) -> Bool {
  tiles.size == tile_count
    and letters.size <= capacity(degree)
    and every index, letter in letters { tiles[letter_point(degree, index).index()] == letter }
}

// Whether the tile that's t steps along the line is this polynomial's value at t, for every t.
pub spec fn runs_along(tiles: [u8], line: Line, coefficients: [Element]) -> Bool {
  every t in 0..order {
    item(tiles, line.point(t).index()) == exact_value(coefficients, t) % order
  }
}

// Whether the tiles on every line are the values of a polynomial of at most this degree.
pub spec fn has_degree(tiles: [u8], degree: Degree) -> Bool {
  every line: Line {
    any coefficients: List<Element> {
      coefficients.size == degree + 1 and runs_along(tiles, line, coefficients)
    }
  }
}

// Returns every value, row by row, of the polynomial that has these letters at their points.
//
// This is Newton's method of differences, in each variable in turn, so it only adds and subtracts.
pub fn encode(letters: [Element], degree: Degree) -> List<u8> {
  require letters.size <= capacity(degree)

  claim has_letters(result, letters, degree)
  claim has_degree(result, degree)
  claim never panics
  claim terminates

  // The ith difference along u is itself a polynomial in v, of degree d - i. The triangle has just
  // enough rows to give its first d - i + 1 values, and those give all the others.
  values = triangle(letters, degree)
  rows = values.map(row => differences(row))
  steps = List.filled_by(degree + 1, i => differences(rows[..=degree - i].map(row => row[i])))
  prove every i, column in steps { column.size == degree + 1 - i }
  prove every column in steps { not column.is_empty() }
  columns = steps.map(column => extrapolate(column))
  tiles = lay_out(columns)

  // A letter's tile depends on just the differences that its own row of the triangle gave.
  prove every index, letter in letters { tiles[letter_point(degree, index).index()] == letter } by {
    point = letter_point(degree, index)
    (u, v) = (unscatter(point.x), unscatter(point.y))
    prove every i in 0..u + 1 { congruent(item(across(columns, v), i), item(rows[v], i)) } by {
      prove congruent(columns[i][v], advanced(steps[i], 0, v))
      prove congruent(advanced(steps[i], 0, v), rows[v][i])
    }

    later_steps_are_ignored(across(columns, v), rows[v], 0, u)
    prove congruent(advanced(rows[v], 0, u), values[v][u])
    prove values[v][u] == letter
    prove is_laid(tiles, columns, point)
  }

  proof lines_are_polynomials(tiles, columns, steps, degree)
  tiles
}

// Returns the tiles, given each of the differences along u, at u = 0 and every v.
fn lay_out(columns: [List<Element>]) -> List<u8> {
  require not columns.is_empty(), columns.all(column => column.size == order)

  claim result.size == tile_count and every point: Point { is_laid(result, columns, point) }

  var tiles = List.filled(tile_count, u8(0))
  for v in 0..order {
    invariant every point: Point {
      if unscatter(point.y) < v { is_laid(tiles, columns, point) }
    }

    steps = columns.map(column => column[v])
    prove steps == across(columns, v)
    for u, value in extrapolate(steps) {
      invariant every point: Point {
        if unscatter(point.y) < v or (unscatter(point.y) == v and unscatter(point.x) < u) {
          is_laid(tiles, columns, point)
        }
      }

      tiles[scatter(u, v).index()] = u8(value)
    }
  }

  tiles
}

fn scatter(u: Element, v: Element) -> Point {
  claim unscatter(result.x) == u and unscatter(result.y) == v

  Point { x: (order / 2 + stride * u) % order, y: (order / 2 + stride * v) % order }
}

fn triangle(letters: [Element], degree: Degree) -> List<List<Element>> {
  require letters.size <= capacity(degree)

  claim is_triangle(result, letters, degree)

  var padded = copy letters, rows = List<List<Element>>(), start = 0
  padded.grow_to(capacity(degree), blank)
  for v in 0..degree + 1 {
    invariant rows.size == v and start == row_start(degree, v)

    proof rows_fit(degree, v + 1)
    length = degree + 1 - v
    rows.push(copy padded[start..start + length])
    start += length
  }

  rows
}

// Given f(0), f(1) and so on, returns f(0) and each of f's forward differences at 0.
fn differences(values: [Element]) -> List<Element> {
  claim result.size == values.size
  claim every x, value in values { congruent(advanced(result, 0, x), value) }

  var found = copy values
  for depth in 1..found.size {
    invariant every j, value in found { is_difference(value, values, min(j, depth - 1), j) }

    for i in reverse depth..found.size { found[i] = field.subtract(found[i], found[i - 1]) }
  }

  prove every x, value in values { congruent(advanced(found, 0, x), value) } by {
    advancing_retraces(values, found, 0, x)
  }

  found
}

// The reverse of `differences`, carried on through the whole field.
fn extrapolate(take steps: List<Element>) -> List<Element> {
  require not steps.is_empty()

  claim result.size == order
  claim every x, value in result { congruent(value, advanced(old steps, 0, x)) }

  var values = List<Element>()
  for x in 0..order {
    invariant every j, step in steps { congruent(step, advanced(old steps, j, x)) }

    values.push(steps[0])
    for i in 1..steps.size { steps[i - 1] = field.add(steps[i - 1], steps[i]) }
  }

  values
}
