# Reviews

## 2027-01-06, at 774c7ad

One bug, which loses a mosaic but needs an unusual moment. I found none in the encoder, the decoder
or the vote.

### Bug: `LINK --output LINK` can overwrite one mosaic with another

    mosaic build a 'Carpe diem'; mosaic repaint a --percent 46 --seed 1
    mosaic build b 'Other text'; ln -s a cur
    mosaic restore a --lines 15 --seed 1 & sleep 0.3      # holds the turn at a for a while
    mosaic scratch cur --seed 1 --output cur & sleep 0.3  # waits for it
    ln -sfn b cur; wait
    mosaic read a

- **Right answer:** `a` still says "Carpe diem". NAME is FILE itself throughout, so by README.md,
  the ticket and rule 12 the command works in place. It could scratch either wall, or fail. Without
  `--output cur`, `a` keeps its inscription (3 runs of 3).
- **What it did:** `scratch` exits with 0 and gives no warning, and `a` now says "Other text" (3 runs
  of 3). `b` is unchanged, and the "Carpe diem" wall is gone.

### For the owner to decide

I saw each of these. None breaks a rule in SPEC.md or NOTES.md.

1. **`restore` can wipe what's left of a heavily scratched wall.** After `build c 'Café noir'` and
   `scratch c --count 200 --seed 1`, `ask c 1 --seed 1` answers 'é' by 7 of 7 lines. Then
   `restore c --seed 1` turns the 4,503 surviving tiles to chalk, in place, and exits with 0: whole,
   and says "ééééééééé". The caution allows it, but README.md's example says that more random damage
   makes the restorer decline. Should a result that's all one value get a warning?
2. **`--output` refuses a NAME that isn't a mosaic,** even a mosaic that's cut short, though the
   ticket replaces any NAME. This is NOTES.md's first open question. I'd keep the refusal.
3. **A dry run exits with 0 where the real run would be refused,** as with `--output notes` or
   `--output missing/x`. This is NOTES.md's second open question.
4. **A private wall's copy isn't private.** A FILE of mode 600 gave a new NAME of mode 644.
5. **`read` alters an untouched text that has Windows line endings,** even in a pipe: `one\r\ntwo`
   comes back with `<U+000D>` in it. So do the direction marks in Hebrew or Arabic, such as U+200F.
6. **`restore a --output b` and `restore b --output a` at once swap the walls,** which neither order
   of the two would do. No inscription is lost.

### What else I tried, and found right

- The worked example, the largest text, and every Unicode character but NUL through `build` and
  `read`. The slowest restoration took 7 s.
- 316 queries, over every degree, with each line at its limit or one over, a bare majority or one
  short of it, and every other tile random.
- 100 runs of the five commands with and without `--output`, with the same bytes, report and exit
  code. Their maps, counts and "whole" matched a separate model, and dry runs matched real ones. A
  polynomial of one degree too many isn't whole.
- As NAME: notes, links, a link loop, folders, pipes, devices, missing folders and odd names.
  As FILE or NAME: files that are empty, cut short, added to or two mosaics joined.
- 30 commands at once through three names for one wall, and a kill during `restore`. Also a file
  replaced or moved, a folder renamed and notes written to NAME, each while a command ran.
- A limit on file size, a full or closed standard output, and `read a | build a`.

I couldn't try write protection, since the review ran as root.
