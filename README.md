# A Mosaic to Vandalise

`mosaic` is a terminal command for a teacher or a curious student who wants to see local decoding at
work. It hides an inscription in a Reed-Muller mosaic of 24,649 tiles, and lets you deface it. Its
*restorer* then recovers any letter that you ask for, by reading only a few random lines of tiles,
correcting each line and taking a vote.

## Try it

Build the program in this folder. Then hide an inscription, damage it in three ways, look at the
wall and ask for its first letter:

    stet build -o mosaic

    ./mosaic build wall 'Carpe diem'
    ./mosaic scratch wall --seed 4
    ./mosaic splash wall --letter 1 --seed 3
    ./mosaic repaint wall --percent 25 --seed 2
    ./mosaic show wall
    ./mosaic ask wall 1 --lines 3 --seed 1

By now over a third of the tiles are wrong, and the first letter's own tile is under paint. The
report has a map of the tiles that were inspected, and then, in part:

    Line 1, slope 111: corrected 57 tiles, and votes for 'C'
      ⣿⣿⣀⣇⣿⣿⣿⣸⣸⣿⣿⣀⣸⣸⣇⣀⣇⣀⣀⣸⣀⣀⣸⣇⣀⣸⣇⣇⣇⣀⣇⣇⣀⣀⣀⣿⣸⣀⣀⣸⣀⣀⣀⣇⣀⣀⣸⣀⣀⣀⣀⣿⣀⣇⣀⣀⣇⣀⣿⣸⣀⣀⣸⣀⣸⣇⣀⣀⣿⣸⣸⣀⣸⣿⣸⣸⣸⣸

    Answer: 'C', by 3 of 3 lines.

The same vote can recover any tile, and mended tiles help to mend the rest. `restore` does that in
passes, and a dry run shows what would happen without saving it:

    ./mosaic restore wall --dry-run --lines 3 --detail brief --seed 1

It prints:

    Pass 1: changed 9,712 tiles, and 200 had no majority.
    Pass 2: changed 90 tiles, and 0 had no majority.
    Would change 9,802 of 24,649 tiles (39.8%). Seed 1.
    The result is whole, and says:
    Carpe diem

A mosaic is *whole* when all its tiles are the values of one polynomial of at most its degree, as
they are when it's built.

## Fool the restorer

More repainting would leave the lines without a majority, and the restorer would decline to answer.
But damage that agrees with itself can win the vote, so each of the restorer's reports ends with a
caution. After this forgery, the wall reads "Carpe nox":

    ./mosaic forge wall 'Carpe nox' --percent 70 --seed 1
    ./mosaic read wall --seed 1

Whole doesn't mean genuine. This finishes the forger's work, and reports a whole mosaic that says
"Carpe nox". It saves that as `mended`, and keeps the damaged wall beside it:

    ./mosaic restore wall --seed 1 --output mended

Chalk or paint can fool the restorer too, with no cunning. A wall of one colour is a polynomial like
any other. So once a colour covers most of a line, the line is "corrected" to that colour, and votes
for whichever letter has its value. This reads "ééééééééé", and `restore` would chalk over the rest:

    ./mosaic build chalk 'Café noir'
    ./mosaic scratch chalk --count 200 --seed 1
    ./mosaic read chalk --seed 1

So the report is followed by this line, on standard error:

    Warning: one colour won the vote, so this may be chalk or paint, and not the inscription.

`ask` and `read` warn when, for some letter, more than half of the lines drawn were corrected to the
answer's value at every tile. `restore`, dry or not, warns when its result is whole and all one
value. Any value counts, so a genuine wall, such as one of only spaces, can be warned of too. At
degree 0 every wall is one colour, and nothing warns. The warning changes no report, exit code or
tile.

## The commands

| Command | What it does |
|-|-|
| `build FILE [TEXT]` | Hides TEXT, or standard input, in a new mosaic. `--degree` trades room for resilience. |
| `show FILE` | Draws the mosaic, in colour on a terminal that has 256 colours. |
| `scratch`, `splash` or `repaint FILE` | Damages the mosaic, and maps the tiles that changed. |
| `forge FILE TEXT` | Swaps in tiles from a mosaic that says something else. |
| `ask FILE LETTER` | Recovers one letter, counting from 1. `--detail list` gives each tile's place and value. |
| `read FILE` | Asks for every letter in turn, and puts ░ for those with no majority. |
| `restore FILE` | Puts every tile to the vote, for up to 5 passes or `--passes`, and saves the result, whole or not. |

Each command has `--help`. One that makes random choices prints its seed, and `--seed` repeats them.
The four vandals and `restore` change FILE, unless `--output NAME` has them save the result as NAME.

## How it works

The field is the integers modulo 157, so the mosaic is 157 by 157, and a map with a Braille dot for
each tile fits in 80 columns. The letters are the values, at fixed points, of a polynomial in x and
y. Degree d holds (d + 1)(d + 2) / 2 letters, of which up to 157 may be different.

Along any line, that's a polynomial in one variable: a Reed-Solomon word. Lines wrap around the
edges, so on the map a steep one looks like a lattice of dots. The restorer reads a line's 156 tiles
other than the letter's own, and can correct (155 - d) / 2 of them, rounded down. That's the line's
*correction limit*. A query draws 7 lines, which is 4.4% of the tiles. You can ask for any number up
to 15, which is 9.5%.

| Degree | Letters | Tiles that a line can correct |
|-|-|-|
| 12, the default | 91 | 71 |
| 40 | 861 | 57 |
| 78, the highest | 3,160 | 38 |

The file is a header (see src/header.stet) and then a byte for each tile, so a hex editor is one
more way to vandalise it. At the highest degree, a build or a query takes about 10 ms or less.

A pass of `restore` makes a query for each of the 24,649 tiles, on all cores. At 7 lines on four
cores, that takes from 0.2 s for an undamaged mosaic to 1.5 s for a ruined one.

## What's proved

Stet's compiler proves the following for every text, degree and choice of lines, and for any damage
to the tiles.

**Recovering a letter**
- An untouched mosaic gives back every letter, by `ask` and by `read`.
- If most of a query's lines are within their correction limit, the restorer answers, and with the
  right letter, whatever was done to the other tiles. The decoder always finds such a line's
  correction.
- The vote gives a letter exactly when more than half of the lines vote for it. Otherwise `ask` says
  that it has no answer, `read` leaves a gap, and the exit code is 1. A line has no vote if its
  correction would change more tiles than the limit, which is checked on every call.
- A query has as many lines as were asked for. They start at the letter's point, share no other
  tile, and hold the tiles that the file has there.
- A query asks for 156 tiles for each line and for no others, which is under a tenth of the mosaic.
  `ask` fetches just that many from the file, though `read` and `restore` load the whole mosaic.

**Building and forging**
- The mosaic that `build` makes has each letter at its point, and is a polynomial of at most the
  header's degree along every line. Its header reads back as it was written.
- `forge` prepares a mosaic that says its text, and then only spaces.

**Restoring**
- Each pass gives every tile as many different lines as were asked for, through the tiles as the
  pass before left them. A tile takes the value that more than half of its lines vote for, and
  otherwise stays as it is. If most of them are within their limit, it ends the pass as it was
  built.
- There's at least one pass. The passes stop just when one leaves the mosaic whole, changes nothing
  or is the last that's allowed.
- `restore` calls its result whole, and exits with 0, exactly when every tile is the value of one
  polynomial in x and y, of at most the mosaic's total degree. If there's such a polynomial, it's
  always found. What's found is checked against every tile on every call.
- Dry or not, the passes that are reported depend only on the tiles, the degree, the options and the
  seed.

**The caution and the warning**
- Unless they fail with an error, `ask`, `read` and `restore` end their report with the caution.
  They give the warning of one colour in just the cases above, once, and after the report.

**Files**
- `show`, `ask`, `read` and a dry run change no file.
- No command tries to replace a file that it finds something in, unless that's a mosaic. `build`
  never refuses a mosaic because of what its tiles hold.
- Vandalism and restoring keep FILE's header and size.
- With `--output`, a command saves at most once, to where NAME leads and nowhere else. It only tries
  again if it gave up first, because the file's permissions had changed.

**Where the proofs stop**
- They start once the command line is parsed, and end at the text that's passed on to be printed.
- They stop short of the disk. That a result really is saved is only tested, for every command.
- Those about `ask` and `read` assume that the file has the header and the size that it was built
  with, that it doesn't change while it's read, and that reading it doesn't fail.
- A crash is ruled out in the encoder, the reader of a header, a query and the making of a query's
  report. It isn't ruled out elsewhere, as in `restore`'s report.

## What's only tested

Tests check the following on chosen and generated inputs, but nothing proves it.

**Input**
- The command line is parsed correctly, and the text is taken from it or from standard input.
- `build` chooses the right degree, and accepts every text that fits.

**Queries and reports**
- The lines are random, and a seed repeats them.
- Opening a mosaic reads only its header, and fetching a tile reads only that tile. A script
  compares what `ask` reads with the kernel's count.
- A report gives each line's direction, damage and vote as a plain model does, and counts the votes
  correctly. The tiles that it shows are the ones that it depends on.
- The caution, the warning, the mark for a gap and a control character's name are worded as they
  should be. The warning reaches standard error.
- `show` draws the right pictures.

**Vandalism and restoring**
- Each vandal follows its options, and changes just the tiles that it shows. `forge` swaps in the
  tiles of the mosaic that it prepared.
- A real `restore` starts from the file's tiles, so a dry run's whole report matches it. A dry run
  works on a write-protected file.
- The counts, the map and the letters in `restore`'s report are right. Each tile has new lines in
  each pass, and a newly built mosaic is whole.
- A pass takes a few seconds at most. slow/pass_time.sh checks that, and is run by hand.

**Saving**
- What a command means to save reaches the file. The vandals and a real `restore` save the tiles
  that they report, and print no report if the save fails.
- A crash leaves the old mosaic or the new one, and commands that run at once take turns.
- A command that fails has changed no mosaic, or says that it may have. A disk's failure isn't
  blamed on the mosaic.
- A new mode or write protection is respected, if it comes before the new tiles are written.
- `--output` gives the same bytes, report and exit code as working in place, and FILE may be
  write-protected. Another spelling of FILE, or a symbolic link to it, works in place. Saving to any
  other name, even a hard link, leaves FILE as it is.
- No wall gets another's tiles when NAME is FILE and a link is moved at any one moment.

**Refusals**
- `build` reads the whole of an older mosaic before it replaces it. When it refuses a file, it uses
  the right words, prints nothing else and leaves no other file behind.
- Every command refuses a pipe or a folder at once.
- A dry run refuses what isn't a mosaic in the real run's words.

## The fine print

### Exit codes

| Code | What it means |
|-|-|
| 1 | The restorer declined a letter, or `restore`'s result isn't whole. |
| 2 | The request or the file was bad, or a save failed. |
| 101 | The output couldn't be written. By then, any change to the mosaic has been saved. |

After exit code 2, no mosaic has been made or changed, unless the message says that it may have been
saved. A failing disk can leave that unknown, so check the file before you try again, or a vandal
may strike twice.

### Which files are accepted

To every command, a mosaic is a file that has a mosaic's exact size, 25,292 bytes, and an undamaged
header, whatever its tiles hold. Only tiles can be restored, so any other file is refused.

`build` makes a new file, fills an empty one or replaces a mosaic, without asking, and refuses any
other file. So it won't replace a mosaic that's been cut short or added to, or has a damaged header.
Remove that by hand, or choose another name.

A pipe or a folder is refused at once, as FILE or as NAME, and the message says which it is.

### Saving under another name

With `--output NAME`, a command saves the same result as NAME, with the same report and exit code.
It only reads FILE, which may be write-protected. As for `build`, NAME may be new, empty or a
mosaic, which is replaced without asking, and any other file is refused. A missing folder isn't
created. A dry run saves nothing, and doesn't look at NAME at all.

If NAME is FILE itself, or a symbolic link to it, the command still works in place. When the two are
spelled differently, they're compared by following each a dozen times. So a link that kept moving
exactly in step with that could still make them look like two files.

### Permissions

A file that's replaced keeps its mode, even one that it's given during `restore`'s passes. If it's
write-protected by then, it's refused as usual, and left as it is. But a change of mode in the last
instant before the save, while the new tiles are being written, may be missed and undone.

## Finding your way in the code

| Where | What's there |
|-|-|
| src/main.stet | The commands. The main claims are on `build`, `ask`, `read_all` and `restore`. |
| src/reed_muller.stet, src/reed_solomon.stet | Encoding the mosaic, and correcting one line. Their algebra is proved in src/proofs/. |
| src/voting.stet | The restorer, which draws lines through one point and takes their vote. |
| src/queries.stet | That vote on a file's tiles, and the terms in which the main claims are written. |
| src/restoring.stet, src/wholeness.stet | The passes of `restore`, and the test of whether a mosaic is whole. |
| src/vandal.stet, src/forgery.stet | The kinds of damage. |
| src/report.stet, src/picture.stet | The reports and their pictures. |
| src/storage/ | Loading a mosaic, saving it, taking turns at a file and comparing paths. |
| src/scenes/ | Tests of whole commands on a simulated machine, by subject. |
| test/, slow/ | Scripts that run the built program. |

To check a change, run `stet prove --thorough` and then `stet test --thorough --scripts`. NOTES.md
has the rules that must always hold, and the smaller ones that this page leaves out.
