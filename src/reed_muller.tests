import random

// The plain version: a polynomial is a sum of terms, and each term is multiplied out.
data Term { coefficient: Element, x_power: Degree, y_power: Degree }

fn plain_tiles(terms: [Term]) -> List<u8> {
  var sums = List.filled(157 * 157, 0)
  for term in terms {
    x_powers = List.filled_by(157, x => plain_power(x, term.x_power))
    y_powers = List.filled_by(157, y => plain_power(y, term.y_power))
    for i, edit sum in sums {
      sum += term.coefficient * x_powers[i % 157] * y_powers[i / 157]
    }
  }

  sums.map(sum => u8(sum % 157))
}

fn plain_power(base: Int, exponent: Int) -> Int {
  var product = 1
  for _ in 0..exponent { product = product * base % 157 }
  product
}

fn letters_of(tiles: [u8], degree: Degree) -> List<Element> {
  List.filled_by(capacity(degree), i => Element(tiles[letter_point(degree, i).index()]))
}

test "at every degree, each letter is the tile at its point" {
  var rng = random.new(1)
  for degree in 0..=max_degree {
    letters = List.filled_by(capacity(degree), _ => Element(rng.below(order)))
    expect letters_of(encode(letters, degree), degree) == letters
  }
}

test "at every degree, a polynomial is rebuilt from its values at the letters' points" {
  var rng = random.new(2)
  for degree in 0..=max_degree {
    terms = [degree, degree, rng.below(degree + 1)].map(total => {
      x_power = rng.below(total + 1)
      Term { coefficient: rng.below(order), x_power, y_power: total - x_power }
    })

    tiles = plain_tiles(terms)
    expect encode(letters_of(tiles, degree), degree) == tiles
  }
}

test "blanks follow a short inscription" {
  expect letters_of(encode([1, 2], 2), 2) == [1, 2, 32, 32, 32, 32]
}

// Saved mosaics depend on these points.
test "the letters' points, worked by hand" {
  expect List.filled_by(3, i => "{letter_point(1, i)}") == ["(78, 78)", "(18, 78)", "(78, 18)"]
}
