# A Mosaic to Vandalise

`mosaic` shows local decoding at work. It hides an inscription in a Reed-Muller mosaic of 24,649
tiles, lets you deface it, and recovers any letter from a few random lines of tiles.

## Try it

    stet build -o mosaic

    ./mosaic build wall 'Carpe diem'
    ./mosaic scratch wall --seed 4
    ./mosaic splash wall --letter 1 --seed 3
    ./mosaic repaint wall --percent 25 --seed 2
    ./mosaic show wall
    ./mosaic ask wall 1 --lines 3 --seed 1

By now over a third of the tiles are wrong, and the first letter's own tile is under paint. The
report has a map of the tiles that were inspected, and then, in part:

    Line 1, slope 111: corrected 57 tiles, and votes for 'C'
      ⣿⣿⣀⣇⣿⣿⣿⣸⣸⣿⣿⣀⣸⣸⣇⣀⣇⣀⣀⣸⣀⣀⣸⣇⣀⣸⣇⣇⣇⣀⣇⣇⣀⣀⣀⣿⣸⣀⣀⣸⣀⣀⣀⣇⣀⣀⣸⣀⣀⣀⣀⣿⣀⣇⣀⣀⣇⣀⣿⣸⣀⣀⣸⣀⣸⣇⣀⣀⣿⣸⣸⣀⣸⣿⣸⣸⣸⣸

    Answer: 'C', by 3 of 3 lines.

More random damage would make the restorer decline. Cunning damage fools it, so this reads
"Carpe nox":

    ./mosaic forge wall 'Carpe nox' --percent 70 --seed 1
    ./mosaic read wall --seed 1

| Command | What it does |
|-|-|
| `build FILE [TEXT]` | Hides TEXT, or standard input, in a new mosaic. `--degree` trades room for resilience. |
| `show FILE` | Draws the mosaic, in colour on a terminal that has 256 colours. |
| `scratch`, `splash` or `repaint FILE` | Damages the file in place, and maps the tiles that changed. |
| `forge FILE TEXT` | Swaps in tiles from a mosaic that says something else. |
| `ask FILE LETTER` | Recovers one letter, counting from 1. `--detail list` gives each tile's place and value. |
| `read FILE` | Asks for every letter in turn, and puts ░ for those with no majority. |

Each has `--help`. A random command prints its seed, and `--seed` repeats it. The exit code is 1 if
the restorer declines a letter, and 2 for a bad request or file.

## How it works

The field is the integers modulo 157, so the mosaic is 157 by 157, and a map with a Braille dot for
each tile fits in 80 columns. The letters are the values, at fixed points, of a polynomial in x and
y. Degree d holds (d + 1)(d + 2) / 2 letters, of which up to 157 may be different.

Along any line, that's a polynomial in one variable: a Reed-Solomon word. Lines wrap around the
edges, so on the map a steep one looks like a lattice of dots. The restorer reads a line's 156 tiles
other than the letter's own, and can correct (155 - d) / 2 of them, rounded down. It draws 7 lines
unless you ask for another number up to 15, which is 4.4% of the tiles, and 9.5% at most.

| Degree | Letters | Tiles that a line can correct |
|-|-|-|
| 12, the default | 91 | 71 |
| 40 | 861 | 57 |
| 78, the highest | 3,160 | 38 |

The file is a header (see src/header.stet) and then a byte for each tile, so a hex editor is one
more way to vandalise it. At the highest degree, a build or a query takes about 10 ms or less.

## What's proved

- The vote gives a letter exactly when more than half of the lines vote for it.
- If most of the lines are within their correction limit of a polynomial that has the letter at
  their start, the vote never gives another letter, whatever was done to the rest. This rests on a
  check of each correction against its line's tiles, which runs on every call. That the decoder
  finds the correction, so that the restorer doesn't decline, is only tested.
- A query for one letter asks for fewer than a tenth of the tiles. That this is all it reads from the
  file, besides the header, is only tested.
- The reports of `ask` and `read` are built to end with the caution. Its wording and printing are
  only tested.
- No bytes can crash the reader of a header.

## What's only tested

- An untouched mosaic gives back every letter. The encoder is compared with polynomials that are
  multiplied out term by term, at every degree.
- The decoder corrects every number of errors up to the limit, at every degree.
- The tiles that a report shows are the ones that it depends on.
- Vandalism changes just the tiles that it shows, and no command overwrites a file of another kind.
- A crash leaves the old mosaic or the new one, and commands that run at once take turns.
