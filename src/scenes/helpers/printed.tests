// What commands are expected to print, and ways to read it back.
import server/scenarios { CommandResult, run_command }
import ../../report

pub fn refused(message: Str) -> CommandResult {
  CommandResult { exit_code: 2, stderr: "mosaic: {message}\n" }
}

// The subject is "build" or "--output".
pub fn wont_replace(subject: Str) -> Text {
  "{subject} won't replace the file, which isn't a mosaic of the exact size with an undamaged "
    + "header: you can remove it or choose another name"
}

pub fn restored(exit_code: u8, lines: [Text]) -> CommandResult {
  CommandResult { exit_code, stdout: "{lines.join("\n")}\n\n{report.caution}\n" }
}

pub const warning =
  "Warning: one colour won the vote, so this may be chalk or paint, and not the inscription.\n"

// Returns the line of a query's report that has the outcome.
pub fn verdict(arguments: Str) -> Text {
  result = run_command("ask {arguments}")
  expect result.stdout.ends_with("Heavy or cunning damage can fool it.\n")
  lines = result.stdout.lines()
  line = lines[lines.size - 3]
  expect result.exit_code == if line.starts_with("Answer") { 0 } else { 1 }
  line
}

pub fn printed_seed(result: CommandResult) -> Int {
  rest = result.stdout.cut_text("Seed ").1 else panic("there's no seed")
  rest.cut('.').0.to_int() else panic("the seed isn't a number")
}

// Reads a picture back, and returns the index of each tile that has a dot.
pub fn dotted_tiles(output: Str) -> Set<Int> {
  var found = Set<Int>()
  top = output.lines().find_where(line => line.starts_with("─")) else panic("there's no picture")
  for row, line in output.lines()[top + 1..top + 41] {
    for column, cell in line.char_list() {
      for bit, (x, y) in [(0, 0), (0, 1), (0, 2), (1, 0), (1, 1), (1, 2), (0, 3), (1, 3)] {
        if (Int(cell) >> bit) & 1 == 1 { found.add((4 * row + y) * 157 + 2 * column + x) }
      }
    }
  }

  found
}
