# Notes

README.md explains the words that are used here.

## Rules that must always hold
1. Every key's frame, and every frame of a hold, is its figure cell for cell, always in the same
   place. Without keys, the first and last frames are the two figures.
2. A move's frames have only its own two figures' colors.
3. Timing never changes a drawing: on one stage, the same two figures and pairs, melted equally far,
   give the same frame, whatever the ease, length or other keys. The way back is its own melt.
4. What's paired by hand is paired, and the automatic matching keeps off those regions. So if a frog is
   one green region, pairing only its toe with a boot sends all of it there. More pairs share it out.
5. A region with a partner travels to it. It doesn't fade away and come back.
6. A region with no partner shrinks away or grows in, and the report names it. It shows only in its
   own shrinking or growing shape, without exception.
7. The strip marks each split, join and vanishing at the frame and the place where it happens.
8. `--on` only repeats drawings. Each frame is one that the same run without it shows, on that frame
   or an earlier one, and the shot has as many frames and plays as long. `--on 1` repeats none.
9. Saving never removes a file that melt didn't save in that folder, or that has changed since. A
   copy of a whole folder, with its record, counts as the same folder.
10. A still region keeps its place and shape in every frame of the move. Other things may pass in
    front of it, and a full stage's background shows through gaps even if it's still.

## Other rules that a user would notice

### Scenes and the stage
- A pair that names no figures goes from the first figure typed to the second, whatever the keys'
  order. One may name its figures without keys too, if their names are one word and differ.
- A figure that can't be exactly in the middle of the stage stands half a cell to the left.
- No scene is refused for its size, though thousands of regions are slow: 128 by 128 cells of random
  colors take some 20 s, and 256 by 256 take over 5 GB. Each move is worked out and kept by itself:
  1,000 between the frog and the prince take 14 s and 200 MB.

### Matching
- Size and position are compared relative to each figure's painted cells, and color as the eye sees it.
  Color alone or position alone never rules out a match. Regions that differ in both may be left alone.
- A region that's left over becomes a piece of an automatically matched one, if that has exactly its
  color, is near it, and has size to spare. That's an automatic split or join.

### In-betweens
- A stage is *full* in a move if neither figure leaves a blank cell on it, which a larger keyed figure
  can prevent. Only then is there a *background*: the largest region that has a partner. It shows
  through any gap, and things cross it as they would a blank stage. If nothing would get a partner,
  each figure's region with the most cells is matched, the first in reading order on a tie, and
  nothing else splits from it or joins it.
- Smaller regions are drawn in front of larger ones, and of two the same size, the one that the report
  lists later. What's set into a region counts toward its size, here and in choosing the background,
  unless the region is still. A piece can be wholly hidden for some frames and come out again, even
  while it's shrinking away.
- Where partners differ in color, the new color runs down the whole figure in one wave.
- An outline whose fill is a quarter of it or more stays behind that fill when a gap opens, if the fill
  is still mostly within its bounds. But one that gaps cut into strokes, each smaller than the fill,
  moves as a line, and may wobble over the fill's edge.
- A limb that would swing out of the frame is squashed against its edge. Extra dots give it room.
- The neighbor that a lone region shrinks into or grows from is the one that it touches most. Of two
  lone regions that touch, only one goes into the other. If that neighbor goes first, it stays on what
  the neighbor went into. In an empty outline, it goes to one side.
- A piece stays in one part on its way, by a thin strand if need be, and runs one to each of its
  landmarks if it has cells enough.
- Thin gaps between pieces are filled, unless the figures have a gap there too. A still region doesn't
  fill its side of one. Nor is a gap filled between a piece and the background, or a still region that
  nothing is joined to.
- A piece that touches a still region in both figures stays joined to it, as an arm does to a shoulder.
  But if the place where they touch travels with the piece, it slides freely, as a box does on a floor.

### The strip and the report
- Marks go by the frames as they're shown, so an in-between that `--on` leaves out doesn't count. A
  split is on the first frame from which the pieces never again touch in one color, and a join on the
  first where they do. Separate regions that touch, part or pass over each other get no mark. Two
  kinds of piece give no such sign:
  - Those that end up side by side, in two letters of one color, are marked when their letters part.
  - Those that share a cell and are never seen to touch split on the first frame that shows both, and
    join after the last, with the mark on the smaller. If no frame shows both, a split is on the
    move's second drawing and a join on its last.
- A mark is at the middle of the seam or piece, as last seen before a split or vanishing, or first seen
  at a join or appearance. If that middle is off it, as with a ring, the mark is on its nearest cell.
  The report gives that cell of the frame, while it names a region by a cell of its own figure.
- Three keys in a row with one figure make two holds, and two lines of the report.

### Saving
- Frame numbers in file names have three digits or more, so from 1,000 on they don't sort by name.
- play.svg gives every frame the same time, the last too. A viewer that can't animate shows the first.
- The command refuses to save if the scene is in the folder under a name that saving uses, which
  includes that of any frame of the format.
- A frame has changed if its bytes have, whatever its date. One that's now a link, can't be read, or
  isn't in the record, stays. A run that fails before its last frame records none.
- The same scene and options always give the same files.
