// The command line. The comments beside the cases and fields are its help.
import cli
import ./reed_muller { max_degree }
import ./report { Detail }
import ./restorer { max_lines }

// Hides an inscription in a mosaic, lets you deface it, and recovers its letters.
pub type Command =
  | build(file: cli.File, text: Text?, Build)   // hide TEXT, or standard input, in a new mosaic
  | ask(file: cli.File, letter: Position, Ask)  // recover one letter, counting from 1

pub data Build {
  degree: DegreeOption?,  // 12 by default, or more if the text needs it
}

pub data Ask {
  lines: LinesOption = 7,  // how many lines to draw
  detail: Detail = :map,   // how to show the inspected tiles
  seed: Int?,              // repeat the random choices of an earlier run
}

pub type Position = Int where it >= 1, "counts from 1"
type DegreeOption = Int where 0 <= it <= max_degree
type LinesOption = Int where 1 <= it <= max_lines

pub Command is cli.Cli
Ask is cli.Cli { detail as "--detail" }
