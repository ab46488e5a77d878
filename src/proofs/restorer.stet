// How a line that's within its limit votes.
part of restorer

proof fn votes_truly(inspection: Inspection, degree: Degree, letter: Element) {
  require is_sound(inspection, degree), is_repairable(inspection, degree, letter)

  claim if inspection.vote() is some(value) { value == letter }

  if inspection.correction is some(found) {
    prove every original: List<Element> {
      if is_within_limit(inspection.tiles, original, degree) {
        original[0] == found.coefficients[0]
      }
    } by {
      reed_solomon.nearest_is_unique(inspection.tiles, original, found.coefficients, degree)
    }
  }
}

proof fn intact_line_votes(inspection: Inspection, degree: Degree, clean: [u8], damaged: [u8]) {
  require has_degree(clean, degree), is_complete(inspection, degree)
  require is_taken_from(inspection, damaged)
  require 2 * damage(inspection.line, clean, damaged) < word_size - degree

  claim inspection.vote() is some(value) and value == item(clean, inspection.line.start.index())

  prove every original: List<Element> {
    if original.size == degree + 1 and runs_along(clean, inspection.line, original) {
      inspection.vote() is some(value) and value == item(clean, inspection.line.start.index())
    }
  } by {
    prove item(clean, inspection.line.point(0).index()) == original[0]
  }
}
