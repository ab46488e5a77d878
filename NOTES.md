# Notes

## Rules that must always hold
1. An untouched mosaic gives back every letter exactly.
2. Whenever most of the chosen lines are within their correction limit, the answer is right.
3. Without a majority, the restorer declines to answer. A majority is more than half of the lines
   drawn, counting those that have no vote.
4. A query by `ask` reads only a small fraction of the tiles, and shows just the ones that it read.
5. Every report of the restorer's says that heavy or cunning damage can fool it.
6. No command changes a file that has something in it, unless that file is a mosaic, with the exact
   size and an undamaged header. Vandalism harms only the tiles, and no damage to them stops `build`
   from replacing the mosaic.
7. In each pass of `restore`, a tile changes only to a value that more than half of its lines vote
   for. If most of its lines are within their limit, it ends that pass as it was built.
8. `restore` calls a result whole exactly when all its tiles are the values of one polynomial in x
   and y, whose total degree is at most the mosaic's.
9. A dry run changes no file, and reports just what the same seed would really do. It refuses
   anything that isn't a mosaic file in the real run's words.
10. What `--output` saves as NAME is, byte for byte, what the same command and seed would have left
    in FILE. Saving under another name never changes FILE, and when NAME is FILE, no wall is ever
    replaced by another wall's tiles.
11. A command that exits with 2 has made or changed no mosaic, or else says that it may have.

## Other rules

### Text
- Text has to be UTF-8, and not empty. Standard input loses one final line ending.
- A letter is one Unicode code point, so a combining accent or a byte order mark is a letter too.
- Without `--degree`, a text that's too long for degree 12 gets the lowest degree that holds it.
- A control character is printed by its number, as U+001B, even in a pipe, though `read` keeps tabs
  and line feeds. `ask` is the way to tell such a number, or a gap's ░, from an inscription's own.
- A forgery can't be longer than the inscription, and spaces pad a shorter one. It can only use the
  mosaic's alphabet, which is ASCII and the inscription's own letters. An inscription with over 29
  different letters beyond ASCII crowds out some ASCII that it doesn't use, from the top down. If
  that takes the space, a forgery has to be as long as the inscription.

### Tiles
- The mosaic isn't a cipher: each letter is the tile at its point, and the header gives the text's
  length, and lists its letters from U+009D up.
- A tile whose byte is 157 or more is simply a wrong tile. `show` draws it in black, and a mosaic
  that has one isn't whole.
- Chalk and paint are ordinary values, with no colours of their own, since the restorer mustn't be
  able to tell damage by its value. So `show` may draw an untouched tile as chalk or paint.

### Restoring
- A tile with no majority is counted as such even if it's undamaged. The map and the total cover the
  tiles that end up different, each once.
- The lines of a pass depend on the seed and the pass's number. So `--passes 1`, run again with the
  same seed, draws the first pass's lines again, and not the second's.
- `restore` looks at FILE before anything else. So if that isn't a mosaic, it says so, even if FILE
  is also write-protected or NAME would be refused too.
- A dry run doesn't wait for its turn, and doesn't find out whether a save would fail.

### Saving
- When `build` or `--output` refuses a file that isn't a mosaic, it says that it won't replace the
  file, and that the user can remove it or choose another name. It prints nothing on standard output
  and leaves no other file behind.
- A command takes one turn at the file that it saves, for all of its work, and holds up only the
  commands that save to that file. With `--output`, it reads FILE once it has the turn at NAME. If
  the saved file's mode, owner or group changes meanwhile, it gives up its turn and starts again, so
  `restore` repeats its passes, and a command that was waiting may go first.
- A save puts a new file under the name, so another hard link keeps the old tiles, and to `--output`
  it's another name. A symbolic link is followed. Whether NAME is FILE is settled when the command
  starts, and a link to a wall that's moved while it waits for its turn or works doesn't change
  which wall is saved.
- A new NAME has a new file's usual permissions, and not FILE's.
- A file that already holds the result isn't replaced, but it still has to be writable.
