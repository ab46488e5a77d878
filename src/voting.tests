import ./field { order }
import ./reed_muller { capacity, encode, letter_point, max_degree }
import ./reed_solomon { correction_limit }

fn random_letters(edit rng: random.Rng, degree: Degree) -> List<Element> {
  List.filled_by(capacity(degree), _ => Element(rng.below(order)))
}

fn inspect_all(tiles: [u8], lines: [Line], degree: Degree) -> List<Inspection> {
  lines.map(line => inspect(line, degree, point => tiles[point.index()]))
}

// Adds a constant to some of a line's tiles, which is damage that looks like another polynomial.
fn shift(edit rng: random.Rng, edit tiles: [u8], line: Line, count: Size) {
  for steps in rng.sample(List.filled_by(word_size, i => i + 1), count) {
    edit tile = tiles[line.point(steps).index()]
    tile = (tile + 1) % order
  }
}

test "an untouched mosaic gives back every letter, on every line" {
  set_time_limit(120s)
  var rng = random.new(1)
  for degree in [0, 1, 2, 12, 41, max_degree] {
    letters = random_letters(edit rng, degree)
    tiles = encode(letters, degree)
    for index, letter in letters {
      lines = draw_lines(edit rng, letter_point(degree, index), 1)
      expect answer(inspect_all(tiles, lines, degree)) == letter
    }

    last = letters.size - 1
    for slope in 0..slope_count {
      line = Line { start: letter_point(degree, last), slope }
      expect answer(inspect_all(tiles, [line], degree)) == letters[last]
    }
  }
}

test "the barest majority of lines, each at its limit, outvotes lines that agree on a lie" (
  degree: Degree,
  count: LineCount,
  seed: u32,
) {
  set_time_limit(120s)
  var rng = random.new(seed)
  letters = random_letters(edit rng, degree)
  index = rng.below(letters.size)
  start = letter_point(degree, index)
  var tiles = encode(letters, degree), lines = draw_lines(edit rng, start, count)
  tiles[start.index()] = 255
  for i, line in lines {
    is_honest = i <= count / 2
    shift(edit rng, edit tiles, line, if is_honest { correction_limit(degree) } else { word_size })
  }

  rng.shuffle(edit lines)
  inspections = inspect_all(tiles, lines, degree)
  expect answer(inspections) == letters[index]
  expect votes_for(inspections, field.add(letters[index], 1)) == (count - 1) / 2
}

// Gives a letter of value 5 a line for each of these numbers of shifted tiles.
fn answer_with(shifted: [Size]) -> Element? {
  var rng = random.new(1), tiles = encode([5], 12)
  lines = draw_lines(edit rng, letter_point(12, 0), shifted.size)
  for i, line in lines { shift(edit rng, edit tiles, line, shifted[i]) }
  answer(inspect_all(tiles, lines, 12))
}

test "a tie, or a lead that's short of a majority, gets no answer" {
  expect answer_with([0, 156]) is none
  expect answer_with([0, 78, 78]) is none
  expect answer_with([0, 0, 156, 78]) is none
  expect answer_with([78]) is none
  expect answer_with([0, 0, 78]) == 5
}

test "a majority of forged lines fools the restorer" { expect answer_with([0, 156, 85]) == 6 }

test "the lines are different, and any slope can be drawn" {
  var rng = random.new(1), seen = Set<Int>()
  for _ in 0..200 {
    slopes =
      Set.of(draw_lines(edit rng, Point { x: 3, y: 4 }, max_lines).map(line => Int(line.slope)))
    expect slopes.size == max_lines
    seen.add_all(slopes)
  }

  expect seen.size == 158
}
