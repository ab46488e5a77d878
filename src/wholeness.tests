import random
import ./reed_muller { capacity, encode, max_degree }

fn random_mosaic(edit rng: random.Rng, degree: Degree) -> List<u8> {
  encode(List.filled_by(capacity(degree), _ => Element(rng.below(order))), degree)
}

// Adds the values of x^i y^j to the tiles.
fn plus_term(tiles: [u8], i: Size, j: Size) -> List<u8> {
  (x_powers, y_powers) = (powers(i), powers(j))
  List.filled_by(157 * 157, at => u8((tiles[at] + x_powers[at % 157] * y_powers[at / 157]) % 157))
}

fn powers(exponent: Size) -> List<Int> {
  List.filled_by(157, base => {
    var product = 1
    for _ in 0..exponent { product = product * base % 157 }
    product
  })
}

test "at every degree, a new mosaic is whole" {
  set_time_limit(120s)
  var rng = random.new(1)
  for degree in 0..=max_degree { expect is_whole(random_mosaic(edit rng, degree), degree) }
}

// With x^d y^d, for one, each row and each column still has degree d.
test "it's the total degree that counts" {
  set_time_limit(120s)
  var rng = random.new(2)
  for degree in [0, 1, 2, 12, max_degree] {
    tiles = random_mosaic(edit rng, degree)
    exponents = [0, 1, degree / 2, degree - degree / 2, degree, degree + 1, 156]
    for i in exponents {
      for j in exponents {
        expect is_whole(plus_term(tiles, i, j), degree) == (i + j <= degree)
      }
    }
  }
}

test "one wrong tile is too many" (degree: Degree, point: Point, flipped: u8, seed: u32) {
  set_time_limit(120s)
  var rng = random.new(seed), tiles = random_mosaic(edit rng, degree)
  tiles[point.index()] ^= flipped
  expect is_whole(tiles, degree) == (flipped == 0)
}

test "a byte outside the field is wrong, even if its remainder is right" {
  var tiles = encode([5], 0)
  tiles[each(0, 1, 156, 157, 157 * 157 - 1)] += 157
  expect not is_whole(tiles, 0)
  expect not is_whole(List.filled(tile_count, u8(157)), 0)
}

test "a row from another mosaic doesn't belong" {
  var rng = random.new(3), tiles = random_mosaic(edit rng, 12)
  start = 157 * each(0, 1, 156)
  tiles[start..start + 157].copy_from(random_mosaic(edit rng, 12)[start..start + 157])
  expect not is_whole(tiles, 12)
}
