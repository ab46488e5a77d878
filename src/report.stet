// Words the restorer's findings.
import ./field { Element, order }
import ./header { Header }
import ./plane { Line, tile_count }
import ./reed_muller { Degree }
import ./reed_solomon { correction_limit, word_size }
import ./restorer { Inspection }

pub const caution = """
  Caution: an answer is right if most lines are within their correction limit,
  which the restorer can't check. Heavy or cunning damage can fool it.
  """

pub fn limit_sentence(degree: Degree) -> Text {
  "At degree {degree}, a line can correct {correction_limit(degree)} of its {word_size} tiles."
}

// Returns a count of tiles, and how much of the mosaic that is.
pub fn share(count: Size) -> Text {
  percent = 100.0 * F64(count) / F64(tile_count)
  "{count.with_commas()} of {tile_count.with_commas()} tiles ({percent.to_fixed(1)}%)"
}

// Returns what each line says, how much was read, and the outcome of the vote.
pub fn query(header: Header, inspections: [Inspection]) -> Text {
  claim result.ends_with(caution)

  var rows = [limit_sentence(header.degree)].list()
  for i, inspection in inspections {
    rows.push("Line {i + 1}, {direction(inspection.line)}: {finding(header, inspection)}")
  }

  rows.push("Inspected {share(inspections.size * word_size)}.")
  "{rows.join("\n")}\n\n{verdict(header, inspections)}\n{caution}"
}

fn direction(line: Line) -> Text {
  if line.slope == order { "vertical" } else { "slope {line.slope}" }
}

fn finding(header: Header, inspection: Inspection) -> Text {
  correction = inspection.correction else return "too damaged to correct, so it has no vote"
  errors = correction.error_count(inspection.tiles).with_noun("tile")
  "corrected {errors}, and votes for {letter_name(header, correction.values[0])}"
}

fn verdict(header: Header, inspections: [Inspection]) -> Text {
  lines = inspections.size.with_noun("line")
  value =
    restorer.answer(inspections) else return "No answer: no letter has a majority of the {lines}."
  "Answer: {letter_name(header, value)}, by {restorer.votes_for(inspections, value)} of {lines}."
}

fn letter_name(header: Header, value: Element) -> Text {
  letter = header.alphabet.letters[value]
  if letter.is_unsafe_to_print() { code_point(letter) } else { "'{letter}'" }
}

fn code_point(letter: Char) -> Text { "U+{Int(letter).hex(4).upper_ascii()}" }
