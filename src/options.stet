// The command line. The comments beside the cases and fields are its help.
import cli
import ./reed_muller { Degree }
import ./report { ChangeDetail, Detail }
import ./restoring { PassCount }
import ./vandal { Percent, Radius }
import ./voting { LineCount }

// Hides an inscription in a mosaic, lets you deface it, and recovers its letters.
pub type Command =
  | build(file: cli.File, text: Text?, Build)   // hide TEXT, or standard input, in a new mosaic
  | show(file: cli.File)                        // draw the mosaic
  | scratch(file: cli.File, Scratch)            // drag a nail across the mosaic
  | splash(file: cli.File, Splash)              // throw paint at it
  | repaint(file: cli.File, Repaint)            // give random tiles random values
  | forge(file: cli.File, text: Text, Forge)    // swap in tiles from a mosaic that says TEXT
  | ask(file: cli.File, letter: Position, Ask)  // recover one letter, counting from 1
  | read(file: cli.File, Read)                  // ask for every letter in turn
  | restore(file: cli.File, Restore)            // mend every tile, but whole doesn't mean genuine

pub data Build {
  degree: Degree?,  // 12 by default, or more if the text needs it
}

pub data Scratch {
  count: Count = 12,  // how many scratches
  seed: Int?,         // repeat the random choices of an earlier run
  output: cli.File?,  // save the result as NAME, and leave FILE as it is
}

pub data Splash {
  count: Count = 3,     // how many splashes
  radius: Radius = 14,  // the size of each, in tiles
  letter: Position?,    // aim the first one at this letter
  seed: Int?,           // repeat the random choices of an earlier run
  output: cli.File?,    // save the result as NAME, and leave FILE as it is
}

pub data Repaint {
  percent: Percent = 20,  // how much of the mosaic
  seed: Int?,             // repeat the random choices of an earlier run
  output: cli.File?,      // save the result as NAME, and leave FILE as it is
}

pub data Forge {
  percent: Percent = 65,  // how much of the mosaic
  seed: Int?,             // repeat the random choices of an earlier run
  output: cli.File?,      // save the result as NAME, and leave FILE as it is
}

pub data Ask {
  lines: LineCount = 7,   // how many lines to draw
  detail: Detail = :map,  // how to show the inspected tiles
  seed: Int?,             // repeat the random choices of an earlier run
}

pub data Read {
  lines: LineCount = 7,  // how many lines to draw for each letter
  seed: Int?,            // repeat the random choices of an earlier run
}

pub data Restore {
  lines: LineCount = 7,         // how many lines to draw for each tile
  passes: PassCount = 5,        // the most passes to make
  dry_run: Bool,                // report what it would do, and save nothing
  detail: ChangeDetail = :map,  // how to show the changed tiles
  seed: Int?,                   // repeat the random choices of an earlier run
  output: cli.File?,            // save the result as NAME, and leave FILE as it is
}

pub type Position = Int where it >= 1, "counts from 1"
type Count = Int where 1 <= it <= 1000  // That many scratches leave hardly a tile.

pub Command is cli.Cli
Scratch is cli.Cli { output as "--output NAME" }
Splash is cli.Cli { output as "--output NAME" }
Repaint is cli.Cli { output as "--output NAME" }
Forge is cli.Cli { output as "--output NAME" }
Ask is cli.Cli { detail as "--detail" }
Restore is cli.Cli { detail as "--detail", output as "--output NAME" }
