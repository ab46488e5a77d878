// The Reed-Muller code, which turns letters into the values of a polynomial in two variables.
//
// A polynomial of total degree d is fixed by its values on the triangle u + v <= d. The letters
// fill that triangle row by row, and blanks fill the rest. The coordinates u and v are x and y,
// stretched and shifted to scatter the letters over the mosaic, which doesn't change the degree.
import ./field { Element, order }
import ./plane { Point, tile_count }

// Up to half of the field's order, a line can still lose about a quarter of its tiles.
pub const max_degree = order / 2

pub type Degree = Int where 0 <= it <= max_degree

const blank: Element = 32

// The order divided by the golden ratio, which spreads its multiples evenly.
const stride = 97

// Returns how many letters a mosaic of this degree can hold.
pub fn capacity(degree: Degree) -> Size { (degree + 1) * (degree + 2) / 2 }

// Returns the point that holds a letter. The first letter has index 0, and is in the centre.
pub fn letter_point(degree: Degree, index: Size) -> Point {
  require index < capacity(degree)

  var u = index, v = 0
  while u > degree - v {
    u -= degree - v + 1
    v += 1
  }

  scatter(u, v)
}

// Returns every value, row by row, of the polynomial that has these letters at their points.
//
// This is Newton's method of differences, in each variable in turn, so it only adds and subtracts.
pub fn encode(letters: [Element], degree: Degree) -> List<u8> {
  require letters.size <= capacity(degree)

  // The ith difference along u is itself a polynomial in v, of degree d - i. The triangle has just
  // enough rows to give its first d - i + 1 values, and those give all the others.
  rows = triangle(letters, degree).map(row => differences(row))
  columns = List.filled_by(degree + 1, i => {
    extrapolate(differences(rows[..=degree - i].map(row => row[i])))
  })

  var tiles = List.filled(tile_count, u8(0))
  for v in 0..order {
    for u, value in extrapolate(columns.map(column => column[v])) {
      tiles[scatter(u, v).index()] = u8(value)
    }
  }

  tiles
}

fn scatter(u: Element, v: Element) -> Point {
  Point { x: (order / 2 + stride * u) % order, y: (order / 2 + stride * v) % order }
}

fn triangle(letters: [Element], degree: Degree) -> List<List<Element>> {
  var padded = copy letters, rows = List<List<Element>>(), start = 0
  padded.grow_to(capacity(degree), blank)
  for length in reverse 1..=degree + 1 {
    rows.push(copy padded[start..start + length])
    start += length
  }

  rows
}

// Given f(0), f(1) and so on, returns f(0) and each of f's forward differences at 0.
fn differences(values: [Element]) -> List<Element> {
  var found = copy values
  for depth in 1..found.size {
    for i in reverse depth..found.size { found[i] = field.subtract(found[i], found[i - 1]) }
  }

  found
}

// The reverse of `differences`, carried on through the whole field.
fn extrapolate(take steps: List<Element>) -> List<Element> {
  var values = List<Element>()
  for _ in 0..order {
    values.push(steps[0])
    for i in 1..steps.size { steps[i - 1] = field.add(steps[i - 1], steps[i]) }
  }

  values
}
