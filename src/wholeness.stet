// Tells whether a mosaic is whole: whether its tiles are the values of one polynomial in x and y.
//
// Such a polynomial is a sum of terms x^i P_i(y), where P_i has degree d - i. So each row is a
// polynomial in x, and its coefficient of x^i, taken down the rows, is one in y.
import ./field { Element, order }
import ./plane { Point, tile_count }
import ./polynomial { exact_value, item }
import ./reed_muller { Degree }
import ./reed_solomon { is_within_limit, word_size }

// A polynomial in x and y. Item j of list i is the coefficient of x^i y^j.
type Terms = List<List<Element>>

// The polynomial in x that's left when y has this value.
spec fn row_of(terms: [List<Element>], y: Int) -> [Element] {
  terms.map(column => Element(exact_value(column, y).floor_mod(order)))
}

// Whether the terms are those with i + j up to the degree, and each tile is their value at its
// point.
spec fn is_graph(tiles: [u8], terms: [List<Element>], degree: Degree) -> Bool {
  terms.size == degree + 1
    and (every i, column in terms { column.size == degree + 1 - i })
    and every point: Point {
      item(tiles, point.index()) == exact_value(row_of(terms, point.y), point.x) % order
    }
}

// Whether all the tiles are the values of one polynomial of at most this total degree.
pub spec fn is_polynomial(tiles: [u8], degree: Degree) -> Bool {
  any terms: Terms { is_graph(tiles, terms, degree) }
}

pub fn is_whole(tiles: [u8], degree: Degree) -> Bool {
  require tiles.size == tile_count

  claim result == is_polynomial(tiles, degree)
  claim if result {
    every point: Point { tiles[point.index()] < order }
  }

  claim never panics
  claim terminates

  find_terms(tiles, degree) is not none
}

// Returns the polynomial of at most this total degree that has these values, if there is one.
fn find_terms(tiles: [u8], degree: Degree) -> Terms? {
  require tiles.size == tile_count

  claim if result is some(terms) { is_graph(tiles, terms, degree) }
  claim every original: Terms {
    if is_graph(tiles, original, degree) { result is not none }
  }

  var rows = List<List<Element>>()
  for y in 0..order {
    invariant rows.size == y and every row in rows { row.size == degree + 1 }
    invariant every point: Point {
      if point.y < y {
        tiles[point.index()] == exact_value(rows[point.y], point.x) % order
      }
    }

    invariant every original: Terms {
      if is_graph(tiles, original, degree) {
        every i, row in rows { row == row_of(original, i) }
      }
    }

    values = List.filled_by(order, x => tiles[Point { x, y }.index()])
    prove every original: Terms {
      if is_graph(tiles, original, degree) { has_values(row_of(original, y), values, degree) }
    }

    rows.push(try fit(values, degree))
  }

  var terms = List<List<Element>>()
  for power in 0..degree + 1 {
    invariant terms.size == power
    invariant every i, column in terms {
      column.size == degree + 1 - i
        and every y in 0..order { rows[y][i] == exact_value(column, y) % order }
    }

    values = rows.map(row => u8(row[power]))
    prove every original: Terms {
      if is_graph(tiles, original, degree) { has_values(original[power], values, degree - power) }
    }

    terms.push(try fit(values, degree - power))
  }

  prove every y in 0..order { rows[y] == row_of(terms, y) }
  terms
}

// Whether a polynomial of at most this degree has these values at 0, 1 and so on.
spec fn has_values(coefficients: [Element], values: [u8], degree: Int) -> Bool {
  coefficients.size == degree + 1
    and every x in 0..order { item(values, x) == exact_value(coefficients, x) % order }
}

// Returns the polynomial of at most this degree that has exactly these values at 0, 1 and so on, if
// there is one. The decoder finds it, as a word that needs no correction.
fn fit(values: [u8], degree: Degree) -> List<Element>? {
  require values.size == order

  claim if result is some(found) { has_values(found, values, degree) }
  claim every original: List<Element> {
    if has_values(original, values, degree) { result == original }
  }

  var word = [u8(0); word_size]
  word.copy_from(values[1..])
  prove every original: List<Element> {
    if has_values(original, values, degree) { is_within_limit(word, original, degree) }
  }

  nearest = try reed_solomon.correct(word, degree)
  for x, value in values {
    if value != nearest.values[x] { return none }
  }

  nearest.coefficients
}
