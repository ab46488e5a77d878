# Reviews

## 2027-01-06, at 774c7ad

One bug, which loses a mosaic but needs an unusual moment. I found none in the encoder, the decoder
or the vote.

### Bug: `LINK --output LINK` can overwrite one mosaic with another

    mosaic build a 'Carpe diem'; mosaic repaint a --percent 46 --seed 1
    mosaic build b 'Other text'; ln -s a cur
    mosaic restore a --lines 15 --seed 1 & sleep 0.3      # holds the turn at a for a while
    mosaic scratch cur --seed 1 --output cur & sleep 0.3  # waits for it
    ln -sfn b cur; wait
    mosaic read a

- **Right answer:** `a` still says "Carpe diem". NAME is FILE itself throughout, so by README.md,
  the ticket and rule 12 the command works in place. It could scratch either wall, or fail. Without
  `--output cur`, `a` keeps its inscription (3 runs of 3).
- **What it did:** `scratch` exits with 0 and gives no warning, and `a` now says "Other text" (3 runs
  of 3). `b` is unchanged, and the "Carpe diem" wall is gone.

### For the owner to decide

I saw each of these. None breaks a rule in SPEC.md or NOTES.md.

1. **`restore` can wipe what's left of a heavily scratched wall.** After `build c 'Café noir'` and
   `scratch c --count 200 --seed 1`, `ask c 1 --seed 1` answers 'é' by 7 of 7 lines. Then
   `restore c --seed 1` turns the 4,503 surviving tiles to chalk, in place, and exits with 0: whole,
   and says "ééééééééé". The caution allows it, but README.md's example says that more random damage
   makes the restorer decline. Should a result that's all one value get a warning?
2. **`--output` refuses a NAME that isn't a mosaic,** even a mosaic that's cut short, though the
   ticket replaces any NAME. This is NOTES.md's first open question. I'd keep the refusal.
3. **A dry run exits with 0 where the real run would be refused,** as with `--output notes` or
   `--output missing/x`. This is NOTES.md's second open question.
4. **A private wall's copy isn't private.** A FILE of mode 600 gave a new NAME of mode 644.
5. **`read` alters an untouched text that has Windows line endings,** even in a pipe: `one\r\ntwo`
   comes back with `<U+000D>` in it. So do the direction marks in Hebrew or Arabic, such as U+200F.
6. **`restore a --output b` and `restore b --output a` at once swap the walls,** which neither order
   of the two would do. No inscription is lost.

### What else I tried, and found right

- The worked example, the largest text, and every Unicode character but NUL through `build` and
  `read`. The slowest restoration took 7 s.
- 316 queries, over every degree, with each line at its limit or one over, a bare majority or one
  short of it, and every other tile random.
- 100 runs of the five commands with and without `--output`, with the same bytes, report and exit
  code. Their maps, counts and "whole" matched a separate model, and dry runs matched real ones. A
  polynomial of one degree too many isn't whole.
- As NAME: notes, links, a link loop, folders, pipes, devices, missing folders and odd names.
  As FILE or NAME: files that are empty, cut short, added to or two mosaics joined.
- 30 commands at once through three names for one wall, and a kill during `restore`. Also a file
  replaced or moved, a folder renamed and notes written to NAME, each while a command ran.
- A limit on file size, a full or closed standard output, and `read a | build a`.

I couldn't try write protection, since the review ran as root.

## 2027-01-06, at 3bb2bb3

A second look at the same code, where the review above didn't go. One new bug, which needs a failing
disk. The bug above still happens.

### Bug: a save that's reported as failed can still have replaced the file

Here `strace` makes the disk fail at the command's second sync:

    mosaic build a 'Carpe diem'; mosaic build b 'Other text'
    strace -o /dev/null -e inject=fsync:error=EIO:when=2 mosaic scratch a --seed 1 --output b
    mosaic read b

- **Right answer:** the ticket says that "a save that fails gives exit code 2 and no report, and no
  file is made or changed". So either `b` still says "Other text", or the command doesn't pass this
  off as a failed save, and says that `b` was replaced.
- **What it did:** exits with 2 and no report, and says only `"b": the system reported an error`.
  But `b` now says "Carpe diem" (3 runs of 3).
- A new NAME is made in the same way, and `build`, `restore` and vandalism in place change FILE. So
  trying again adds to the damage: two "failed" runs of `repaint a --percent 35`, with seeds 1 and
  2, left no letter that `read` could give.

### For the owner to decide

1. **Protecting a wall while `restore` runs is silently undone.** After `chmod 444` or `chmod 600`,
   half a second in, the wall is still replaced, its mode is 644 again, and the exit code is 0.
2. **One large splash gives a wrong answer by every line.** On "Carpe diem", after
   `splash --count 1 --letter 1 --radius 60 --seed 1`, `ask` gives U+0098 for letter 1 by 7 of 7
   lines, and exits with 0. Seeds 2 to 5 give their paint too. The caution allows it, but as with
   item 1 above, README.md's example suggests that only cunning damage fools the restorer.
3. **A `cp` over a wall during `ask` mixes the two.** With "Ñandú" copied over "Café", letter 1 was
   'é' by 7 of 7 lines. README.md names this gap, and I had to slow `ask` down to meet it. A `build`
   over the wall at that moment does no harm.
4. **Ctrl-C during `restore` leaves an empty hidden file,** `.NAME.….saving~`. The next save to that
   name removes it. A few kinds of disk error leave one too.

### What else I tried, and found right

- Write protection, without root's right to override it: FILE, NAME, links to them and their
  folders. Also files and folders that can't be read, and strict umasks.
- 516 runs of `scratch`, `build`, `ask` and `read` with one file call failing. Apart from the bug
  and item 4, each gave the usual result, or exited with 2 and changed nothing.
- 300 reports of `ask` after mixed vandalism, at degrees from 0 to 78. The lists, maps, strips,
  corrections and votes matched a separate model, and the printed seed repeated each. Over 1,500
  seeds, all 158 directions were drawn about evenly.
- `show` on a pseudo-terminal, tile by tile at widths from 0 to 300, and under nine colour settings.
- Texts that look like options, options before FILE or given twice, extreme seeds and positions, the
  vandals' largest options, text typed at a terminal, and names of 255 bytes or that aren't UTF-8.
- Forging with 29 to 157 different letters beyond ASCII, forgeries of about half the wall, and
  edited headers that have a correct checksum.
- Signals during `restore`, pausing it while a vandal waits, removing its file, and cutting a file
  short during `ask`. A pipe as FILE works for `--output` and a dry run, and `ask` and `read` refuse
  it and say why.
