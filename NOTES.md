# Notes

## Open questions
- The spec doesn't say what a letter is. Here it's one Unicode code point, so a combining accent is
  a letter of its own. A letter is one value of the field, so an inscription can't have more
  different letters than the field has values.
- "A majority" is taken to be more than half of the lines that were drawn. A line that can't be
  corrected casts no vote, but still counts as drawn.

## Rules that must always hold
1. An untouched mosaic gives back every letter exactly.
2. Whenever most of the chosen lines are within their correction limit, the answer is right.
3. Without a majority, the restorer declines to answer.
4. A query reads only a small fraction of the tiles, and shows just the ones that it read.
5. Every report says that heavy or cunning damage can fool the restorer.
6. Vandalism harms only the tiles of a mosaic, and no command spoils a file that isn't one.
