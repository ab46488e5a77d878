// Words what each command prints.
import ./field { Element, order }
import ./header { Header }
import ./picture
import ./plane { Line, Point, tile_count }
import ./reed_muller { Degree, letter_point }
import ./reed_solomon { correction_limit, word_size }
import ./restoring { Restoration }
import ./voting { Inspection, inspected_points }

// How a report shows the tiles that were inspected.
pub type Detail = map | list | brief

// How a restoration's report shows the tiles that changed.
pub type ChangeDetail = map | brief

// What `show` draws on. The last two have colours, and a wide one has a column for each tile.
pub type Screen = plain | narrow | wide

const gap = "░"

pub const caution = """
  Caution: an answer is right if most lines are within their correction limit,
  which the restorer can't check. Heavy or cunning damage can fool it.
  """

pub const colour_warning =
  "Warning: one colour won the vote, so this may be chalk or paint, and not the inscription."

pub fn building(header: Header) -> Text {
  "Hid {header.letter_count.with_noun("letter")} in {tile_count.with_commas()} tiles.\n"
    + limit_sentence(header.degree)
}

pub fn showing(header: Header, tiles: [u8], screen: Screen) -> Text {
  drawing = match screen {
    :plain => picture.plain(tiles)
      + "\nDots are tiles the colour of chalk or paint. A few are so by chance."
    :narrow => picture.coloured(tiles, 2)
      + "\nThis is every second tile. Widen the window to {order} columns to see all."
    :wide => picture.coloured(tiles, 1)
  }

  letters = header.letter_count.with_noun("letter")
  "{drawing}\n{order} by {order} tiles hide {letters}.\n{limit_sentence(header.degree)}"
}

pub fn vandalism(changed: [Point], seed: Int) -> Text { changes("Changed", changed, :map, seed) }

// Returns which tiles a vandal or a restoration changed, and the seed that repeats it.
fn changes(verb: Str, points: [Point], detail: ChangeDetail, seed: Int) -> Text {
  match detail {
    :map => "{picture.map(points)}\n{verb} {share(points.size)}, shown as dots. Seed {seed}."
    :brief => "{verb} {share(points.size)}. Seed {seed}."
  }
}

fn limit_sentence(degree: Degree) -> Text {
  "At degree {degree}, a line can correct {correction_limit(degree)} of its {word_size} tiles."
}

// Returns a count of tiles, and how much of the mosaic that is.
fn share(count: Size) -> Text {
  percent = 100.0 * F64(count) / F64(tile_count)
  "{count.with_commas()} of {tile_count.with_commas()} tiles ({percent.to_fixed(1)}%)"
}

// The position counts from 1.
pub fn query_heading(header: Header, position: Int, point: Point, seed: Int) -> Text {
  "Letter {position} of {header.letter_count} is at {point}. Seed {seed}."
}

// Whether a query's report ends with this verdict, on a line of its own, and then the caution.
pub spec fn concludes(report: [u8], sentence: [u8]) -> Bool {
  report.ends_with("\n".bytes + sentence + "\n".bytes + caution.bytes)
}

// Returns which tiles were inspected, what each line says, and the outcome of the vote.
pub fn query(header: Header, inspections: [Inspection], detail: Detail) -> Text {
  claim never panics
  claim result.ends_with(caution)
  claim if voting.answer(inspections) is some(value) {
    letter = header.alphabet.letters[value]
    concludes(
      result,
      answer_sentence(letter, voting.votes_for(inspections, value), inspections.size),
    )
  } else {
    concludes(result, no_answer_sentence(inspections.size))
  }

  var text = ""
  points = inspections.flat_map(each => inspected_points(each.line))
  text.add("Inspected {share(points.size)}")
  text.add(if detail is :map { ", shown as dots:\n{picture.map(points)}\n" } else { ".\n" })
  text.add("{limit_sentence(header.degree)}\n")
  match detail {
    :map => text.add("Each line is laid flat below. A tall bar is a tile that it corrected.\n")
    :list => text.add("Each tile is listed as (x, y) value, and -> gives its correction.\n")
    :brief => {}
  }

  for i, inspection in inspections {
    text.add("Line {i + 1}, {direction(inspection.line)}: {finding(header, inspection)}\n")
    match detail {
      :map => text.add(tile_strip(inspection))
      :list => text.add(tile_list(inspection))
      :brief => {}
    }
  }

  text.add("\n{verdict(header, inspections)}\n")
  text + caution
}

// Whether a report starts with each answer's letter in turn, or a gap, and then a blank line.
pub spec fn spells_out(report: [u8], header: Header, answers: [Element?]) -> Bool {
  report.starts_with(answers.flat_map(answer => spelling(header, answer)) + "\n\n".bytes)
}

spec fn spelling(header: Header, answer: Element?) -> [u8] {
  if answer is some(value) { printable(header.alphabet.letters[value]).bytes } else { gap.bytes }
}

// Returns the answers to a query for each letter, as one text.
pub fn inscription(header: Header, answers: [Element?], seed: Int) -> Text {
  claim never panics
  claim result.ends_with(caution)
  claim spells_out(result, header, answers)

  var text = ""
  for done, answer in answers {
    invariant text.bytes == answers[..done].flat_map(each => spelling(header, each))

    text.add(if answer is some(value) { printable(header.alphabet.letters[value]) } else { gap })
  }

  declined = answers.count(answer => answer is none)
  text.add(
    "\n\nAnswered {(answers.size - declined).with_commas()} of {answers.size.with_noun("letter")}"
  )
  if declined > 0 { text.add(", and put {gap} where there was no majority") }
  text.add(". Seed {seed}.\n")
  text + caution
}

// Whether a restoration's report ends by calling its result whole, with its letters, or not whole.
pub spec fn judges(report: [u8], header: Header, tiles: [u8], is_whole: Bool) -> Bool {
  if is_whole {
    concludes(
      report,
      "The result is whole, and says:\n".bytes + own_letters(header, tiles).bytes + "\n".bytes,
    )
  } else {
    concludes(report, "The result isn't whole.\n")
  }
}

// Returns what each pass did, which tiles ended up different, and what the result says if it's
// whole.
pub fn restoration(
  header: Header,
  done: Restoration,
  seed: Int,
  detail: ChangeDetail,
  is_dry_run: Bool,
) -> Text {
  claim result.ends_with(caution)
  claim judges(result, header, done.tiles, done.is_whole)

  var text = ""
  for i, pass in done.passes {
    text.add("Pass {i + 1}: changed {pass.changed_count.with_noun("tile")}, ")
    text.add("and {pass.undecided_count.with_commas()} had no majority.\n")
  }

  verb = if is_dry_run { "Would change" } else { "Changed" }
  text.add("{changes(verb, done.changed_points, detail, seed)}\n")
  if done.is_whole {
    text.add("The result is whole, and says:\n{own_letters(header, done.tiles)}")
  } else {
    text.add("The result isn't whole.")
  }

  text.add("\n\n")
  text + caution
}

// Returns the letters at their points in a whole mosaic, which needs no vote.
fn own_letters(header: Header, tiles: [u8]) -> Text {
  var text = ""
  for index in 0..header.letter_count {
    value = tiles[letter_point(header.degree, index).index()]
    text.add(printable(header.alphabet.letters[value]))
  }

  text
}

// A fooled restorer can give any letter, including one that a terminal would act on.
fn printable(letter: Char) -> Text {
  claim if not letter.is_unsafe_to_print() or letter is '\n' | '\t' { result == "{letter}" }
  claim never panics
  claim terminates

  if letter.is_unsafe_to_print() and letter is not '\n' | '\t' {
    "<{code_point(letter)}>"
  } else {
    "{letter}"
  }
}

// A line that couldn't be corrected has no strip, since nobody knows which of its tiles are wrong.
fn tile_strip(inspection: Inspection) -> Text {
  correction = inspection.correction else return ""
  is_changed = List.filled_by(word_size, index => correction.changes(inspection.tiles, index))
  "  {picture.strip(is_changed)}\n"
}

fn tile_list(inspection: Inspection) -> Text {
  var text = ""
  for index, point in inspected_points(inspection.line) {
    text.add("  {point} {inspection.tiles[index]}")
    if inspection.correction is some(correction) and correction.changes(inspection.tiles, index) {
      text.add(" -> {correction.values[index + 1]}")
    }

    text.push('\n')
  }

  text
}

fn direction(line: Line) -> Text {
  if line.slope == order { "vertical" } else { "slope {line.slope}" }
}

fn finding(header: Header, inspection: Inspection) -> Text {
  correction = inspection.correction else return "too damaged to correct, so it has no vote"
  errors = correction.error_count(inspection.tiles).with_noun("tile")
  "corrected {errors}, and votes for {letter_name(header.alphabet.letters[correction.values[0]])}"
}

fn verdict(header: Header, inspections: [Inspection]) -> Text {
  value = voting.answer(inspections) else return no_answer_sentence(inspections.size)
  votes = voting.votes_for(inspections, value)
  answer_sentence(header.alphabet.letters[value], votes, inspections.size)
}

pub fn answer_sentence(letter: Char, votes: Size, lines: Size) -> Text {
  claim if not letter.is_unsafe_to_print() { result.starts_with("Answer: '{letter}'") }

  "Answer: {letter_name(letter)}, by {votes} of {lines.with_noun("line")}."
}

pub fn no_answer_sentence(lines: Size) -> Text {
  claim result.starts_with("No answer")

  "No answer: no letter has a majority of the {lines.with_noun("line")}."
}

fn letter_name(letter: Char) -> Text {
  if letter.is_unsafe_to_print() { code_point(letter) } else { "'{letter}'" }
}

fn code_point(letter: Char) -> Text { "U+{Int(letter).hex(4).upper_ascii()}" }
