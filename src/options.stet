// The command line. The comments beside the cases and fields are its help.
import cli
import ./reed_muller { max_degree }
import ./restorer { max_lines }

pub type Command =
  | build(file: cli.File, text: Text?, Build)   // hide TEXT, or standard input, in a new mosaic
  | ask(file: cli.File, letter: Position, Ask)  // recover one letter, counting from 1

pub data Build {
  degree: DegreeOption?,  // 0 to 78 (default: 12, or what the text needs)
}

pub data Ask {
  lines: LinesOption = 7,  // how many lines to draw, from 1 to 15
  seed: Int?,              // repeat the random choices of an earlier run
}

pub type Position = Int where it >= 1, "counts from 1"
type DegreeOption = Int where 0 <= it <= max_degree
type LinesOption = Int where 1 <= it <= max_lines

// Hides an inscription in a Reed-Muller mosaic, lets you deface it, and recovers letters from it.
pub Command is cli.Cli
