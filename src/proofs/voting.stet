// How a line that's within its limit votes.
part of voting

proof fn intact_line_votes(inspection: Inspection, degree: Degree, clean: [u8], damaged: [u8]) {
  require has_degree(clean, degree), is_complete(inspection, degree)
  require is_taken_from(inspection, damaged)
  require 2 * damage(inspection.line, clean, damaged) < word_size - degree

  claim inspection.vote() is some(value) and value == item(clean, inspection.line.start.index())

  prove every original: List<Element> {
    if original.size == degree + 1 and runs_along(clean, inspection.line, original) {
      inspection.vote() is some(value) and value == item(clean, inspection.line.start.index())
    }
  } by {
    prove item(clean, inspection.line.point(0).index()) == original[0]
  }
}
