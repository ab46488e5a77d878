# Notes

## Open questions
None.

## Rules that must always hold
1. An untouched mosaic gives back every letter exactly.
2. Whenever most of the chosen lines are within their correction limit, the answer is right.
3. Without a majority, the restorer declines to answer.
4. A query by `ask` reads only a small fraction of the tiles, and shows just the ones that it read.
5. Every report says that heavy or cunning damage can fool the restorer.
6. Vandalism harms only the tiles of a mosaic, and no command spoils a file that isn't one.
7. No command changes a file that has something in it, unless that file has a mosaic's exact size
   and an undamaged header.
8. No damage to a mosaic's tiles stops `build` from replacing it.
9. In each pass of `restore`, a tile changes only to a value that more than half of its lines vote
   for. If most of its lines are within their limit, it ends that pass as it was built.
10. `restore` calls a result whole exactly when all its tiles are the values of one polynomial in x
    and y, whose total degree is at most the mosaic's.
11. A dry run changes no file, and reports just what the same seed would really do.
12. What `--output` saves as NAME is, byte for byte, what the same command and seed would have left
    in FILE without the option.
13. Saving under another name never changes FILE.
14. When NAME is FILE, no wall is ever replaced by another wall's tiles.
15. A command that exits with 2 has made or changed no mosaic, or else says that it may have.
16. A dry run refuses anything that isn't a mosaic file, in the real run's words.

## Other rules
- When `build` or `--output` refuses a file that isn't a mosaic, it exits with 2, prints nothing on
  standard output and leaves no other file behind. It says that it won't replace the file, and that
  the user can remove it or choose another name. A folder, a write-protected file, a failing disk
  and the system's limit on a file's size have messages of their own.
- A letter is one Unicode code point, so a combining accent is a letter of its own.
- A majority is more than half of the lines drawn, counting those that have no vote.
- Only `ask` is bound to read a small fraction of the tiles. `read` and `restore` load them all.
- Text has to be UTF-8, and not empty. Standard input loses one final line ending. A byte order mark
  is kept, as the first letter.
- Without `--degree`, the degree is 12, or the lowest above it that holds the text.
- The header isn't part of the mosaic. If it's damaged, or the file's size has changed, the file is
  refused and not restored.
- The mosaic isn't a cipher: each letter is the tile at its point, and the header gives the text's
  length, and lists its letters from U+009D up.
- A tile whose byte is 157 or more is simply a wrong tile. `show` draws it in black, and a mosaic
  that has one isn't whole.
- Chalk and paint are ordinary values, with no colours of their own, since the restorer mustn't be
  able to tell damage by its value. So `show` may draw an untouched tile as chalk or paint.
- A forgery can't be longer than the inscription, and spaces pad a shorter one. It can only use the
  mosaic's alphabet, which is ASCII and the inscription's own letters. An inscription with over 29
  different letters beyond ASCII crowds out some ASCII that it doesn't use, from the top down. If
  that takes the space, a forgery has to be as long as the inscription.
- A control character is printed by its number, as U+001B, though `read` keeps tabs and line feeds.
  `read` names control characters even in a pipe, and marks a gap with ░. `ask` is the way to tell
  those from an inscription's own.
- A command that changes a mosaic saves a new file under its name, so another hard link to it keeps
  the old tiles. A symbolic link is followed.
- To `--output`, a hard link to FILE is another name: it gets the result, and FILE stays as it is.
- Whether NAME is FILE is settled when the command starts. A symbolic link to a wall that's moved
  while the command waits or works doesn't change which wall is saved.
- A new NAME has a new file's usual permissions, and not FILE's. An existing one keeps its own, and
  is refused if it's write-protected. If it already holds the result, it's left as it is.
- If the mode, owner or group of the file that's to be saved changes while a command works, the
  command gives up its turn and starts again. So `restore` repeats its passes, and a command that
  was waiting may go first.
- With `--output`, a command waits for its turn at NAME, and then reads FILE as it was last saved.
  It doesn't hold up commands that change FILE, unless that's NAME too.
- All of a pass's votes are on the tiles as they stood when it began. A tile with no majority keeps
  its byte, and counts as having none even if it's undamaged.
- `restore` makes at least one pass, and stops after one that leaves the mosaic whole or changes
  nothing. Its map and total cover the tiles that end up different, each once.
- `restore` saves once, whole or not, and other commands that save to that file wait until it has.
  If it works in place and no tile ends up different, the file isn't replaced, but it still has to
  be writable.
- A dry run doesn't wait for its turn, doesn't look at NAME, and doesn't find out whether a save
  would fail.
- `restore` looks at FILE before anything else. So if that isn't a mosaic, it says so, even if FILE
  is also write-protected or NAME would be refused too.
- The lines of a pass depend on the seed and the pass's number. So `--passes 1`, run again with the
  same seed, draws the first pass's lines again, and not the second's.
