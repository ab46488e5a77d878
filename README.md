# A Mosaic to Vandalise

`mosaic` shows local decoding at work. It hides an inscription in a Reed-Muller mosaic of 24,649
tiles, lets you deface it, and recovers any letter from a few random lines of tiles.

## Try it

    stet build -o mosaic

    ./mosaic build wall 'Carpe diem'
    ./mosaic scratch wall --seed 4
    ./mosaic splash wall --letter 1 --seed 3
    ./mosaic repaint wall --percent 25 --seed 2
    ./mosaic show wall
    ./mosaic ask wall 1 --lines 3 --seed 1

By now over a third of the tiles are wrong, and the first letter's own tile is under paint. The
report has a map of the tiles that were inspected, and then, in part:

    Line 1, slope 111: corrected 57 tiles, and votes for 'C'
      ⣿⣿⣀⣇⣿⣿⣿⣸⣸⣿⣿⣀⣸⣸⣇⣀⣇⣀⣀⣸⣀⣀⣸⣇⣀⣸⣇⣇⣇⣀⣇⣇⣀⣀⣀⣿⣸⣀⣀⣸⣀⣀⣀⣇⣀⣀⣸⣀⣀⣀⣀⣿⣀⣇⣀⣀⣇⣀⣿⣸⣀⣀⣸⣀⣸⣇⣀⣀⣿⣸⣸⣀⣸⣿⣸⣸⣸⣸

    Answer: 'C', by 3 of 3 lines.

The same vote recovers any tile, and mended tiles help to mend the rest. A dry run shows that, and
saves nothing:

    ./mosaic restore wall --dry-run --lines 3 --detail brief --seed 1

    Pass 1: changed 9,712 tiles, and 200 had no majority.
    Pass 2: changed 90 tiles, and 0 had no majority.
    Would change 9,802 of 24,649 tiles (39.8%). Seed 1.
    The result is whole, and says:
    Carpe diem

More repainting would make the restorer decline. Cunning damage fools it, so this reads
"Carpe nox":

    ./mosaic forge wall 'Carpe nox' --percent 70 --seed 1
    ./mosaic read wall --seed 1

A mosaic is *whole* when all its tiles are the values of one polynomial of at most its degree. Whole
doesn't mean genuine. This finishes the forger's work, maps the tiles that it changed, and reports a
whole mosaic that says "Carpe nox". It saves that as `mended`, and keeps the damaged wall beside it:

    ./mosaic restore wall --seed 1 --output mended

Chalk or paint can fool it too, with no cunning. A wall of one colour is a polynomial like any
other, so once a colour covers most of a line, the line is "corrected" to that colour, and votes for
whichever letter has its value. This reads "ééééééééé", and `restore` would chalk over the rest:

    ./mosaic build chalk 'Café noir'
    ./mosaic scratch chalk --count 200 --seed 1
    ./mosaic read chalk --seed 1

So the report is followed by this line, on standard error:

    Warning: one colour won the vote, so this may be chalk or paint, and not the inscription.

`ask` and `read` warn when, for some letter, more than half of the lines drawn were corrected to the
answer's value at every tile. `restore`, dry or not, warns when its result is whole and all one
value. Any value counts, so a genuine wall, such as one of only spaces, can be warned of too. At
degree 0 every wall is one colour, and nothing warns. The warning changes no report, exit code or
tile.

| Command | What it does |
|-|-|
| `build FILE [TEXT]` | Hides TEXT, or standard input, in a new mosaic. `--degree` trades room for resilience. |
| `show FILE` | Draws the mosaic, in colour on a terminal that has 256 colours. |
| `scratch`, `splash` or `repaint FILE` | Damages the mosaic, and maps the tiles that changed. |
| `forge FILE TEXT` | Swaps in tiles from a mosaic that says something else. |
| `ask FILE LETTER` | Recovers one letter, counting from 1. `--detail list` gives each tile's place and value. |
| `read FILE` | Asks for every letter in turn, and puts ░ for those with no majority. |
| `restore FILE` | Puts every tile to the vote, for up to 5 passes or `--passes`, and saves the result, whole or not. |

Each has `--help`. A random command prints its seed, and `--seed` repeats it. The exit code is 1 if
the restorer declines a letter or `restore`'s result isn't whole, and 2 for a bad request or file,
or a save that fails. It's 101 if the output can't be written, and by then any change to the mosaic
has been saved. After exit code 2, no mosaic has been made or changed, unless the message says that
it may have been saved. A failing disk can leave that unknown, so check the file before you try
again, or a vandal may strike twice.

To every command, a mosaic is a file that has a mosaic's exact size, 25,292 bytes, and an undamaged
header, whatever its tiles hold. `build` makes a new file, fills an empty one or replaces a mosaic,
without asking, and refuses any other file. So it won't replace a mosaic that's been cut short or
added to, or has a damaged header. Remove that by hand, or choose another name. A pipe or a folder
as FILE is refused at once, and the message says which it is. So is one as NAME, except by a dry
run.

`scratch`, `splash`, `repaint`, `forge` and `restore` work in place. With `--output NAME`, they save
the same result as NAME, with the same report and exit code, and only read FILE, which may be
write-protected. If NAME is FILE itself, or a symbolic link to it, they still work in place. As for
`build`, NAME may be new, empty or a mosaic, which is replaced without asking, and any other file is
refused. A missing folder isn't created, and a dry run saves nothing even with `--output`.

A file that's replaced keeps its mode, even one that it's given during `restore`'s passes. If it's
write-protected by then, it's refused as usual, and left as it is. But a change of mode in the last
instant before the save, while the new tiles are being written, may be missed and undone.

## How it works

The field is the integers modulo 157, so the mosaic is 157 by 157, and a map with a Braille dot for
each tile fits in 80 columns. The letters are the values, at fixed points, of a polynomial in x and
y. Degree d holds (d + 1)(d + 2) / 2 letters, of which up to 157 may be different.

Along any line, that's a polynomial in one variable: a Reed-Solomon word. Lines wrap around the
edges, so on the map a steep one looks like a lattice of dots. The restorer reads a line's 156 tiles
other than the letter's own, and can correct (155 - d) / 2 of them, rounded down. It draws 7 lines
unless you ask for another number up to 15, which is 4.4% of the tiles, and 9.5% at most.

| Degree | Letters | Tiles that a line can correct |
|-|-|-|
| 12, the default | 91 | 71 |
| 40 | 861 | 57 |
| 78, the highest | 3,160 | 38 |

The file is a header (see src/header.stet) and then a byte for each tile, so a hex editor is one
more way to vandalise it. At the highest degree, a build or a query takes about 10 ms or less.

A pass of `restore` makes a query for each of the 24,649 tiles, on all cores. At 7 lines on four
cores, that takes from 0.2 s for an undamaged mosaic to 1.5 s for a ruined one.

## What's proved

These hold for every text, degree and choice of lines, and for any damage to the tiles. The proofs
stop short of the disk: that a result really is saved is only tested, for every command.

- **Building.** The mosaic that `build` makes has each letter at its point, and is a polynomial of
  at most the header's degree along every line. Its header reads back as it was written.
- **An untouched mosaic gives back every letter,** by `ask` and by `read`.
- **If most of a query's lines are within their correction limit, the restorer answers, and with the
  right letter,** whatever was done to the other tiles. This includes that the decoder always finds
  the correction.
- **Without a majority, it declines.** The vote gives a letter exactly when more than half of the
  lines vote for it. Otherwise `ask` says so, `read` leaves a gap, and the exit code is 1. A line
  has no vote if its correction would change more tiles than the limit, which is checked on every
  call.
- **The lines.** A query has as many lines as were asked for. They start at the letter's point,
  share no other tile, and hold the tiles that the file has there. It asks for 156 tiles for each
  line and none that's off them, which is under a tenth of the mosaic. `ask` fetches just that many
  from the file, but `read` loads the whole mosaic for its queries.
- **Each pass of `restore`** gives every tile as many different lines as were asked for, through the
  tiles as the pass before left them. A tile takes the value that more than half of its lines vote
  for, and otherwise stays as it is. If most of them are within their limit, it ends the pass as it
  was built. There's at least one pass, and they stop just when one leaves the mosaic whole, changes
  nothing or is the last that's allowed.
- **`restore` calls its result whole, and exits with 0, exactly when it is:** when every tile is the
  value of one polynomial in x and y, of at most the mosaic's total degree. If there's such a
  polynomial, it's always found. What's found is checked against every tile on every call.
- **A dry run changes no file.** Dry or not, the passes that are reported depend only on the tiles,
  the degree, the options and the seed.
- **The caution** ends what `ask`, `read` or `restore` prints on standard output, unless it fails
  with an error.
- **The warning** of one colour is given in just the cases above, once, and after the report, unless
  the command fails with an error. That it reaches standard error is only tested.
- **Forgeries.** `forge` prepares a mosaic that says its text, and then only spaces. Swapping in that
  mosaic's tiles is only tested.
- **Other files.** `show`, `ask` and `read` change no file. No command tries to replace a file that
  it finds something in, unless that's a mosaic. Vandalism and restoring keep FILE's header and size.
  `build` never refuses a mosaic because of what its tiles hold.
- **With `--output`,** a command saves at most once, to where NAME leads and nowhere else. It only
  tries again if it gave up first, because the file's permissions had changed.
- **No crashes** in the encoder, the reader of a header, a query or the making of a query's report.
  The other rules don't rule out a crash elsewhere, as in `restore`'s report.

The proofs start once the command line is parsed, and stop at the text that's passed on to be
printed. Those about `ask` and `read` assume that the file has the header and the size that it was
built with, that it doesn't change while it's read, and that reading it doesn't fail.

The main claims are on `build`, `ask` and `read_all` in src/main.stet, in terms that
src/queries.stet defines. The algebra is in src/proofs/. Those about restoring are on `restore`
there, and in src/restoring.stet and src/wholeness.stet.

## What's only tested

- Parsing the command line, taking the text from it or from standard input, and choosing the degree.
  So is that `build` accepts every text that fits.
- Saving: that the vandals and a real `restore` save the tiles that they report, and print no report
  if the save fails. So is that the contents reach the file, that a crash leaves the old mosaic or
  the new one, that commands that run at once take turns, and that a disk's failure isn't blamed on
  the mosaic. So is that a command that fails has changed no mosaic, or says that it may have.
- That a new mode or write protection is respected, if it comes before the new tiles are written.
- That `build` reads the whole of an older mosaic, and the rest of a refusal: its wording, that it
  prints nothing else, and that it leaves no other file behind.
- That `--output` gives the same bytes, report and exit code as working in place. So is where a path
  leads: that another spelling of FILE or a symbolic link to it works in place, and that saving to
  any other name, even a hard link, leaves FILE as it is. So is that FILE may be write-protected.
- That no wall gets another's tiles when NAME is FILE and a link is moved, at any one moment. If the
  two are spelled differently, they're compared by following each a dozen times, so a link that kept
  moving exactly in step with that could still make them look like two files.
- That every command refuses a pipe or a folder at once, and that a dry run refuses what isn't a
  mosaic in the real run's words.
- That the lines are random, and that a seed repeats them.
- That opening a mosaic reads only its header, and fetching a tile only that tile. A script checks
  what `ask` reads against the kernel's count.
- The wording of the caution and the warning, the verdict's count of votes, the mark for a gap, and
  how a control character is named.
- The rest of a report: each line's direction, damage and vote, which are compared with a plain
  model, and that the tiles shown are the ones that it depends on.
- That a real `restore` starts from the file's tiles, so that a dry run's whole report matches it,
  and that a dry run works on a write-protected file. So are the report's counts, map and letters,
  that each tile has new lines in each pass, and that a newly built mosaic is whole.
- That a pass takes a few seconds at most. slow/pass_time.sh checks that, and is run by hand.
- Vandalism follows its options, and changes just the tiles that it shows.
- The pictures that `show` draws.
