// Polynomials in one variable over the field. Each is a list of coefficients, constant term first.
import ./field { Element, order }

// The field's order, rounded up to a whole number of vectors.
const lane_count = 160

// A list's item, or zero beyond its ends.
pub spec fn item(items: [Int], at: Int) -> Int {
  if 0 <= at < items.size { items[at] } else { 0 }
}

// The polynomial's value at x, before it's reduced to an element of the field.
pub spec fn exact_value(coefficients: [Int], x: Int) -> Int {
  claim if x >= 0 and coefficients.all(each => each >= 0) { result >= 0 }

  if coefficients.is_empty() { 0 } else { coefficients[0] + x * exact_value(coefficients[1..], x) }
}

// Returns the polynomial's value at each element of the field. This is Horner's rule, with a
// 16-bit lane for each element.
pub simd fn values(coefficients: [Element]) -> [Element; order] {
  claim every x in 0..order { result[x] == exact_value(coefficients, x) % order }

  var lanes = [u16(0); lane_count]
  for coefficient in reverse coefficients {
    for x in 0..lane_count { lanes[x] = (lanes[x] * u16(x) + u16(coefficient)) % order }
  }

  var found: [Element; order] = [0; order]
  for x in 0..order { found[x] = lanes[x] }
  found
}

test "the values are the sums of the terms" (coefficients: List<Element>, x: Element) {
  var total = 0, power = 1
  for coefficient in coefficients {
    total += coefficient * power
    power = power * x % 157
  }

  expect values(coefficients)[x] == total % 157
}

// 3 + 2x + x^2
expect values([3, 2, 1])[..3] == [3, 6, 11] and values([3, 2, 1])[156] == 2
