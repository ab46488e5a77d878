# Notes

## Open questions
- The spec doesn't say what a letter is. Here it's one Unicode code point, so a combining accent is
  a letter of its own. A letter is one value of the field, so an inscription can't have more
  different letters than the field has values.
- "A majority" is taken to be more than half of the lines that were drawn. A line that can't be
  corrected casts no vote, but still counts as drawn.
- Should `build` ask for more than 8 bytes before it replaces a file? It takes any file of up to
  25,292 bytes that starts with the line `MOSAIC1` for a damaged mosaic, so notes with that heading
  are lost, despite rule 6. It could require a mosaic's size or a sound header too, but would then
  refuse a mosaic that's cut inside its header. It refuses one that has been added to, even by an
  editor's final newline, since the extra bytes may be somebody's work.
- Should what `read` prints be exact, or safe for a terminal? It names control characters even in a
  pipe, so text with CR LF comes back with `<U+000D>`. An inscription's own ░ looks like a gap, and
  its own `<U+000D>` like a name. `ask` tells them apart. `read` could print the letters as they are
  to a pipe, and list the positions of its gaps.
- Is `read` bound by "a query should read only a small fraction"? Here only `ask` is. `read` loads
  every tile, even for one letter, and shows none. It could fetch them as `ask` does.
- Should damage have colours of its own? Chalk and paint are the six highest values, which letters
  beyond ASCII take first. So `show` draws an untouched "é" at degree 0 as all chalk, and a scratch
  doesn't change it. Damage could use bytes from 157 up, but would then be plain to the restorer.

## Rules that must always hold
1. An untouched mosaic gives back every letter exactly.
2. Whenever most of the chosen lines are within their correction limit, the answer is right.
3. Without a majority, the restorer declines to answer.
4. A query by `ask` reads only a small fraction of the tiles, and shows just the ones that it read.
5. Every report says that heavy or cunning damage can fool the restorer.
6. Vandalism harms only the tiles of a mosaic, and no command spoils a file that isn't one.

## Other rules
- `build` replaces an older mosaic or an empty file without asking, and refuses any other file. A
  mosaic that's damaged or cut short counts, if its first 8 bytes are intact. One that has been
  added to doesn't.
- Text has to be UTF-8, and not empty. Standard input loses one final line ending. A byte order mark
  is kept, as the first letter.
- Without `--degree`, the degree is 12, or the lowest above it that holds the text.
- The header isn't part of the mosaic. If it's damaged, or the file's size has changed, the file is
  refused and not restored.
- The mosaic isn't a cipher: each letter is the tile at its point, and the header gives the text's
  length, and lists its letters from U+009D up.
- A tile whose byte is 157 or more is simply a wrong tile. `show` draws it in black.
- A forgery can't be longer than the inscription, and spaces pad a shorter one. It can only use the
  mosaic's alphabet, which is ASCII and the inscription's own letters. An inscription with over 29
  different letters beyond ASCII crowds out some ASCII that it doesn't use, from the top down. If
  that takes the space, a forgery has to be as long as the inscription.
- A control character is printed by its number, as U+001B, though `read` keeps tabs and line feeds.
- A command that changes a mosaic saves a new file under its name, so another hard link to it keeps
  the old tiles. A symbolic link is followed.
