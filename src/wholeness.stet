// Tells whether a mosaic is whole: whether its tiles are the values of one polynomial in x and y.
//
// Such a polynomial is a sum of terms x^i P_i(y), where P_i has degree d - i. So each row is a
// polynomial in x, and its coefficient of x^i, taken down the rows, is one in y.
import ./field { Element, order }
import ./plane { Point, tile_count }
import ./reed_muller { Degree }
import ./reed_solomon { word_size }

// A polynomial in x and y. Item j of list i is the coefficient of x^i y^j.
type Terms = List<List<Element>>

pub fn is_whole(tiles: [u8], degree: Degree) -> Bool {
  require tiles.size == tile_count

  find_terms(tiles, degree) is not none
}

// Returns the polynomial of at most this total degree that has these values, if there is one.
fn find_terms(tiles: [u8], degree: Degree) -> Terms? {
  require tiles.size == tile_count

  var rows = List<List<Element>>()
  for y in 0..order {
    rows.push(try fit(List.filled_by(order, x => tiles[Point { x, y }.index()]), degree))
  }

  var terms = List<List<Element>>()
  for power in 0..degree + 1 {
    terms.push(try fit(rows.map(row => u8(row[power])), degree - power))
  }

  terms
}

// Returns the polynomial of at most this degree that has exactly these values at 0, 1 and so on, if
// there is one. The decoder finds it, as a word that needs no correction.
fn fit(values: [u8], degree: Degree) -> List<Element>? {
  require values.size == order

  var word = [u8(0); word_size]
  word.copy_from(values[1..])
  nearest = try reed_solomon.correct(word, degree)
  for x, value in values {
    if value != nearest.values[x] { return none }
  }

  nearest.coefficients
}
