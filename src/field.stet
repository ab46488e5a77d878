// Arithmetic in GF(157), the integers modulo 157.
//
// 157 is the largest prime for which a mosaic, drawn with a Braille dot for each tile, fits in a
// terminal of 80 columns.
part proofs/field

pub const order = 157

// How many elements aren't zero.
pub const unit_count = order - 1

pub type Element = Int where 0 <= it < order

// The powers of this element run through every element but zero.
const generator = 5

const generator_powers = list_generator_powers()
const inverses = list_inverses()

// Whether two integers stand for the same element.
pub spec fn congruent(a: Int, b: Int) -> Bool { (a - b) % order == 0 }

pub fn add(a: Element, b: Element) -> Element { (a + b) % order }
pub fn subtract(a: Element, b: Element) -> Element { (a + order - b) % order }
pub fn multiply(a: Element, b: Element) -> Element { a * b % order }

pub fn divide(a: Element, b: Element) -> Element {
  require b != 0

  claim congruent(result * b, a)

  proof undoes_multiplying(a, b)
  multiply(a, inverses[b])
}

// The exponent may be negative.
pub fn generator_power(exponent: Int) -> Element {
  claim result == unit(exponent)

  generator_powers[exponent.floor_mod(unit_count)]
}

// The same for proofs, whose exponents have no limit.
pub spec fn unit(exponent: Int) -> Int {
  opaque

  claim 0 < result < order

  generator_powers[exponent.floor_mod(unit_count)]
}

fn list_generator_powers() -> [Element; unit_count] {
  var powers: [Element; unit_count] = [1; unit_count]
  for i in 1..unit_count { powers[i] = multiply(powers[i - 1], generator) }
  powers
}

// Zero has no inverse, and its entry is never read.
fn list_inverses() -> [Element; order] {
  var found: [Element; order] = [0; order]
  for i in 0..unit_count { found[generator_power(i)] = generator_power(-i) }
  found
}

test "the generator's powers are all the elements but zero" {
  expect generator_powers.sorted() == List.filled_by(unit_count, i => i + 1)
}

test "subtracting undoes adding, and dividing undoes multiplying" {
  for a in 0..order {
    for b in 0..order {
      expect subtract(add(a, b), b) == a
      if b != 0 { expect divide(multiply(a, b), b) == a }
    }
  }
}
