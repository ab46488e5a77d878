// Local decoding: recovers the value at one point from the tiles on a few lines through it.
//
// Along a line, the mosaic is a polynomial in one variable, of no higher degree. So each line is
// corrected as a Reed-Solomon word, and votes for its polynomial's value at the point.
import random
import ./field { Element }
import ./plane { Line, Point, Slope, slope_count }
import ./reed_muller { Degree }
import ./reed_solomon { Correction, Word, word_size }

// The most lines that stay under a tenth of the mosaic.
pub const max_lines = 15

pub type LineCount = Int where 1 <= it <= max_lines

// What was found on one line. It has no correction if it's too damaged.
pub data Inspection { line: Line, tiles: Word, correction: Correction? }

pub fn Inspection.vote(self) -> Element? {
  correction = try @correction
  correction.values[0]
}

// Inspects some random lines through a point. `answer` takes the vote.
pub fn survey<E>(
  edit rng: random.Rng,
  point: Point,
  degree: Degree,
  count: LineCount,
  read_tile: fn(Point) -> u8 fails E,
) -> List<Inspection> {
  draw_lines(edit rng, point, count).map(line => inspect(line, degree, read_tile))
}

// Returns different lines through the point, so no two of them share any other tile.
fn draw_lines(edit rng: random.Rng, start: Point, count: LineCount) -> List<Line> {
  rng.sample(List.filled_by(slope_count, slope => Slope(slope)), count)
    .map(slope => Line { start, slope })
}

// Returns the point that the item at this index of a line's word comes from.
pub fn inspected_point(line: Line, index: Size) -> Point {
  require index < word_size

  line.point(index + 1)
}

// Reads and corrects one line. The tile at its start isn't read, since a vandal would aim there.
fn inspect<E>(line: Line, degree: Degree, read_tile: fn(Point) -> u8 fails E) -> Inspection {
  var tiles = [u8(0); word_size]
  for index in 0..word_size { tiles[index] = read_tile(inspected_point(line, index)) }
  Inspection { line, tiles, correction: reed_solomon.correct(tiles, degree) }
}

// Returns the value that more than half of the lines vote for, or none if the restorer declines.
pub fn answer(inspections: [Inspection]) -> Element? {
  claim every value: Element {
    (result == value) == (2 * inspections.count(each => each.vote() == value) > inspections.size)
  }

  for inspection in inspections {
    value = inspection.vote() else continue
    if 2 * votes_for(inspections, value) > inspections.size { return value }
  }

  none
}

pub fn votes_for(inspections: [Inspection], value: Element) -> Size {
  inspections.count(each => each.vote() == value)
}
