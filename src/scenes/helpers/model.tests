// Plain models of a query. They mustn't call the code that they check.
import random
import ../../header
import ../../reed_muller { Degree }
import ./printed { warning }

pub fn draw_slopes(edit rng: random.Rng, count: Size) -> List<Int> {
  rng.sample(List.filled_by(158, slope => slope), count)
}

// Returns where the file has the 156 tiles of a line through a letter, which can be any of those in
// the first two rows of the letters' triangle.
pub fn line_places(letter_index: Size, degree: Degree, slope: Int) -> List<Int> {
  (right, down) = if slope == 157 { (0, 1) } else { (1, slope) }
  x = 78 + 97 * (letter_index % (degree + 1))
  y = 78 + 97 * (letter_index / (degree + 1))
  List.filled_by(
    156,
    i => header.size + (y + (i + 1) * down) % 157 * 157 + (x + (i + 1) * right) % 157,
  )
}

// A plain model of the restorer at degree 12. It has the clean file too, so it just counts damage.
// It takes a line that's over its limit to have no vote, which is so after random damage.
pub data Witness { clean: List<u8>, damaged: List<u8> }

pub fn Witness.damage(self, letter_index: Size, slope: Int) -> Size {
  line_places(letter_index, 12, slope).count(at => @damaged[at] != @clean[at])
}

// A plain model of what queries for so many letters print on standard error. A line is corrected to
// one value exactly when it has few enough tiles of any other.
pub fn warning_for(bytes: [u8], letter_count: Size, lines: Size, seed: Int) -> Str {
  degree = Degree(bytes[8])
  var rng = random.new(seed)
  for index in 0..letter_count {
    var won = [0; 157]
    for slope in draw_slopes(edit rng, lines) {
      var counts = [0; 256]
      for at in line_places(index, degree, slope) { counts[bytes[at]] += 1 }
      for value in 0..157 { won[value] += Int(156 - counts[value] <= (155 - degree) / 2) }
    }

    if degree > 0 and won.any(count => 2 * count > lines) { return warning }
  }

  ""
}
