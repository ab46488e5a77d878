// Local decoding: recovers the value at one point from the tiles on a few lines through it.
//
// Along a line, the mosaic is a polynomial in one variable, of no higher degree. So each line is
// corrected as a Reed-Solomon word, and votes for its polynomial's value at the point.
import random
import ./field { Element }
import ./plane { Line, Point, Slope, slope_count, tile_count }
import ./reed_muller { Degree }
import ./reed_solomon { Correction, Word, is_within_limit, word_size }

// The most lines that stay under a tenth of the mosaic.
pub const max_lines = 15

pub type LineCount = Int where 1 <= it <= max_lines

// What was found on one line. It has no correction if it's too damaged.
pub data Inspection { line: Line, tiles: Word, correction: Correction? }

pub fn Inspection.vote(self) -> Element? {
  correction = try @correction
  correction.values[0]
}

// A line only votes for the value at 0 of a polynomial whose limit its tiles are within.
pub spec fn is_sound(inspection: Inspection, degree: Degree) -> Bool {
  found = inspection.correction else return true
  is_within_limit(inspection.tiles, found.coefficients, degree)
    and inspection.vote() == found.coefficients[0]
}

// Inspects some random lines through a point. `answer` takes the vote.
pub fn survey<E>(
  edit rng: random.Rng,
  point: Point,
  degree: Degree,
  count: LineCount,
  read_tile: fn(Point) -> u8 fails E,
) -> List<Inspection> {
  claim 10 * look.calls.size < tile_count
  claim if succeeds {
    result.size == count and result.all(each => is_sound(each, degree))
  }

  var inspections = List<Inspection>()
  for done, line in draw_lines(edit rng, point, count) {
    invariant look.calls.size == done * word_size

    inspections.push(inspect(line, degree, read_tile))
  }

  inspections
}

// Returns different lines through the point, so no two of them share any other tile.
fn draw_lines(edit rng: random.Rng, start: Point, count: LineCount) -> List<Line> {
  rng.sample(List.filled_by(slope_count, slope => Slope(slope)), count)
    .map(slope => Line { start, slope })
}

// Returns the point that the item at this index of a line's word comes from.
pub fn inspected_point(line: Line, index: Size) -> Point {
  require index < word_size

  line.point(index + 1)
}

// Reads and corrects one line. The tile at its start isn't read, since a vandal would aim there.
fn inspect<E>(line: Line, degree: Degree, read_tile: fn(Point) -> u8 fails E) -> Inspection {
  claim look.calls.size <= word_size
  claim if succeeds { look.calls.size == word_size and is_sound(result, degree) }

  var tiles = [u8(0); word_size]
  for index in 0..word_size { tiles[index] = look(inspected_point(line, index), read_tile) }

  Inspection { line, tiles, correction: reed_solomon.correct(tiles, degree) }
}

// Every tile is read through here, so that claims can count them.
fn look<E>(point: Point, read_tile: fn(Point) -> u8 fails E) -> u8 { read_tile(point) }

// Returns the value that more than half of the lines vote for, or none if the restorer declines.
pub fn answer(inspections: [Inspection]) -> Element? {
  claim every value: Element {
    (result == value) == (2 * inspections.count(each => each.vote() == value) > inspections.size)
  }

  for inspection in inspections {
    value = inspection.vote() else continue
    if 2 * votes_for(inspections, value) > inspections.size { return value }
  }

  none
}

pub fn votes_for(inspections: [Inspection], value: Element) -> Size {
  inspections.count(each => each.vote() == value)
}

// Whether a line is within its limit of an undamaged one that has this letter at its start.
pub spec fn is_repairable(inspection: Inspection, degree: Degree, letter: Element) -> Bool {
  any original: List<Element> {
    is_within_limit(inspection.tiles, original, degree) and original[0] == letter
  }
}

// If most lines are within their limit, no damage to the others can bring about a wrong answer.
pub proof fn is_never_wrong(inspections: [Inspection], degree: Degree, letter: Element) {
  require inspections.all(each => is_sound(each, degree))
  require 2 * inspections.count(each => is_repairable(each, degree, letter)) > inspections.size

  claim if answer(inspections) is some(value) { value == letter }

  if answer(inspections) is some(value) {
    // Two majorities share a line, which both votes for the answer and is repairable.
    counts_overlap(
      inspections,
      each => is_repairable(each, degree, letter),
      each => each.vote() == value,
    )
    prove every each in inspections {
      if is_repairable(each, degree, letter) and each.vote() == value { value == letter }
    } by {
      votes_truly(each, degree, letter)
    }
  }
}

proof fn votes_truly(inspection: Inspection, degree: Degree, letter: Element) {
  require is_sound(inspection, degree), is_repairable(inspection, degree, letter)

  claim if inspection.vote() is some(value) { value == letter }

  if inspection.correction is some(found) {
    prove every original: List<Element> {
      if is_within_limit(inspection.tiles, original, degree) {
        original[0] == found.coefficients[0]
      }
    } by {
      reed_solomon.nearest_is_unique(inspection.tiles, original, found.coefficients, degree)
    }
  }
}
