// Local decoding: recovers the value at one point from the tiles on a few lines through it.
//
// Along a line, the mosaic is a polynomial in one variable, of no higher degree. So each line is
// corrected as a Reed-Solomon word, and votes for its polynomial's value at the point.
//
// This is what SPEC.md calls the restorer. It knows nothing of files or letters, which queries.stet
// brings in. The `restore` command's passes are in restoring.stet.
part proofs/voting

import random
import ./field { Element, order }
import ./plane { Line, Point, Slope, slope_count, tile_count }
import ./polynomial { item }
import ./reed_muller { Degree, has_degree, runs_along }
import ./reed_solomon { Correction, Word, is_within_limit, word_size }

// The most lines that stay under a tenth of the mosaic.
pub const max_lines = 15

pub type LineCount = Int where 1 <= it <= max_lines

// What was found on one line. It has no correction if it's too damaged.
pub data Inspection { line: Line, tiles: Word, correction: Correction? }

pub fn Inspection.vote(self) -> Element? {
  correction = try @correction
  correction.values[0]
}

// A line only votes for the value at 0 of a polynomial whose limit its tiles are within.
pub spec fn is_sound(inspection: Inspection, degree: Degree) -> Bool {
  found = inspection.correction else return true
  is_within_limit(inspection.tiles, found.coefficients, degree)
    and inspection.vote() == found.coefficients[0]
}

// A line whose tiles are within the limit of a polynomial votes for that one's value at 0.
pub spec fn is_complete(inspection: Inspection, degree: Degree) -> Bool {
  every original: List<Element> {
    if is_within_limit(inspection.tiles, original, degree) { inspection.vote() == original[0] }
  }
}

pub spec fn tile_on(mosaic: [u8], line: Line, steps: Int) -> Int {
  if 0 <= steps < order { item(mosaic, line.point(steps).index()) } else { 0 }
}

// Whether an inspection has the tiles that this mosaic has along its line, apart from the start.
pub spec fn is_taken_from(inspection: Inspection, mosaic: [u8]) -> Bool {
  every steps in 1..order {
    inspection.tiles[steps - 1] == tile_on(mosaic, inspection.line, steps)
  }
}

// Whether these are different lines through the point, and each was corrected as well as can be.
pub spec fn is_survey(inspections: [Inspection], point: Point, degree: Degree) -> Bool {
  inspections.all_distinct(each => each.line.slope) and every each in inspections {
    each.line.start == point and is_sound(each, degree) and is_complete(each, degree)
  }
}

// Whether the point is on the line, and isn't its start.
pub spec fn goes_through(line: Line, point: Point) -> Bool {
  any steps in 1..order { line.point(steps) == point }
}

// Whether each tile that has been read so far was this mosaic's.
pub spec fn has_read(mosaic: [u8]) -> Bool {
  every look(point, _) returned tile { tile == item(mosaic, point.index()) }
}

// Inspects some random lines through a point. `answer` takes the vote.
pub fn survey<E>(
  edit rng: random.Rng,
  point: Point,
  degree: Degree,
  count: LineCount,
  read_tile: fn(Point) -> u8 fails E,
) -> List<Inspection> {
  claim 10 * look.calls.size < tile_count
  claim if succeeds { result.size == count and is_survey(result, point, degree) }
  claim if succeeds {
    look.calls.size == count * word_size
      and every look(at, _) returned _ { result.any(each => goes_through(each.line, at)) }
  }

  claim every mosaic: List<u8> {
    if succeeds and has_read(mosaic) { result.all(each => is_taken_from(each, mosaic)) }
  }

  var inspections = List<Inspection>()
  lines = draw_lines(edit rng, point, count)
  for done, line in lines {
    invariant look.calls.size == done * word_size
    invariant inspections.size == done
    invariant every look(at, _) returned _ {
      any i in 0..done { goes_through(lines[i], at) }
    }

    invariant every i, each in inspections {
      each.line == lines[i] and is_sound(each, degree) and is_complete(each, degree)
    }

    invariant every mosaic: List<u8> {
      if has_read(mosaic) { inspections.all(each => is_taken_from(each, mosaic)) }
    }

    inspections.push(inspect(line, degree, read_tile))
  }

  inspections
}

// Returns different lines through the point, so no two of them share any other tile.
fn draw_lines(edit rng: random.Rng, start: Point, count: LineCount) -> List<Line> {
  claim result.size == count and result.all_distinct(line => line.slope)
  claim every line in result { line.start == start }

  rng.sample(List.filled_by(slope_count, slope => Slope(slope)), count)
    .map(slope => Line { start, slope })
}

// Returns the point that the item at this index of a line's word comes from.
fn inspected_point(line: Line, index: Size) -> Point {
  require index < word_size

  line.point(index + 1)
}

pub fn inspected_points(line: Line) -> List<Point> {
  claim result.size == word_size and every i, point in result { point == line.point(i + 1) }

  List.filled_by(word_size, index => inspected_point(line, index))
}

// Reads and corrects one line. The tile at its start isn't read, since a vandal would aim there.
fn inspect<E>(line: Line, degree: Degree, read_tile: fn(Point) -> u8 fails E) -> Inspection {
  claim look.calls.size <= word_size
  claim if succeeds { look.calls.size == word_size and is_sound(result, degree) }
  claim if succeeds { result.line == line and is_complete(result, degree) }
  claim every look(at, _) returned _ { goes_through(line, at) }
  claim every mosaic: List<u8> {
    if succeeds and has_read(mosaic) { is_taken_from(result, mosaic) }
  }

  var tiles = [u8(0); word_size]
  for index in 0..word_size {
    invariant every look(at, _) returned _ { goes_through(line, at) }
    invariant every mosaic: List<u8> {
      if has_read(mosaic) {
        every steps in 1..index + 1 { tiles[steps - 1] == tile_on(mosaic, line, steps) }
      }
    }

    tiles[index] = look(inspected_point(line, index), read_tile)
  }

  Inspection { line, tiles, correction: reed_solomon.correct(tiles, degree) }
}

// Every tile is read through here, so that claims can count them.
fn look<E>(point: Point, read_tile: fn(Point) -> u8 fails E) -> u8 { read_tile(point) }

// Returns the value that more than half of the lines vote for, or none if the restorer declines.
pub fn answer(inspections: [Inspection]) -> Element? {
  claim every value: Element {
    (result == value) == (2 * inspections.count(each => each.vote() == value) > inspections.size)
  }

  for inspection in inspections {
    value = inspection.vote() else continue
    if 2 * votes_for(inspections, value) > inspections.size { return value }
  }

  none
}

pub fn votes_for(inspections: [Inspection], value: Element) -> Size {
  inspections.count(each => each.vote() == value)
}

// Whether more than half of the lines were corrected to the answer's value at every tile, as chalk
// or paint would have them. At degree 0 every line is like that, so it doesn't count.
pub fn is_won_by_colour(inspections: [Inspection], degree: Degree) -> Bool {
  // A colour that most lines were corrected to is never anything but the answer.
  claim result
    == (degree > 0 and any value: Element {
      2 * inspections.count(each => each.is_all(value)) > inspections.size
    })

  value = answer(inspections) else return false
  degree > 0 and 2 * inspections.count(each => each.is_all(value)) > inspections.size
}

fn Inspection.is_all(self, value: Element) -> Bool {
  claim result == (@correction is some(found) and every t in 0..order { found.values[t] == value })

  correction = @correction else return false
  correction.values.all(corrected => corrected == value)
}

// How many of a line's tiles differ between two mosaics. The one at its start doesn't count.
pub spec fn damage(line: Line, clean: [u8], damaged: [u8]) -> Int {
  range_list(1, order).count(steps => tile_on(clean, line, steps) != tile_on(damaged, line, steps))
}

// Whether more than half of the lines have less damage than half of the code's distance.
pub spec fn is_mostly_intact(
  inspections: [Inspection],
  degree: Degree,
  clean: [u8],
  damaged: [u8],
) -> Bool {
  2 * inspections.count(each => 2 * damage(each.line, clean, damaged) < word_size - degree)
    > inspections.size
}

// If most lines are within their limit, the restorer answers, and with the tile that the clean
// mosaic has at the point.
pub proof fn is_right(
  inspections: [Inspection],
  point: Point,
  degree: Degree,
  clean: [u8],
  damaged: [u8],
) {
  require has_degree(clean, degree), is_survey(inspections, point, degree)
  require inspections.all(each => is_taken_from(each, damaged))
  require is_mostly_intact(inspections, degree, clean, damaged)

  claim answer(inspections) is some(value) and value == item(clean, point.index())

  prove every each in inspections {
    if 2 * damage(each.line, clean, damaged) < word_size - degree {
      each.vote() is some(value) and value == item(clean, point.index())
    }
  } by {
    intact_line_votes(each, degree, clean, damaged)
  }

  letter = Element(item(clean, point.index()) % order)
  prove inspections.count(each => each.vote() == letter)
    >= inspections.count(each => 2 * damage(each.line, clean, damaged) < word_size - degree)
}

// An untouched mosaic has no damage, so whichever lines are drawn, they give its tile.
pub proof fn untouched_is_intact(inspections: [Inspection], degree: Degree, clean: [u8]) {
  require not inspections.is_empty()

  claim is_mostly_intact(inspections, degree, clean, clean)
}
