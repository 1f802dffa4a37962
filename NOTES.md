# Notes

## Open questions about the spec
- Is a copy of a whole folder, with its hidden record, still "that folder"? I took it to be, so a
  shorter run there removes the untouched leftovers. A record that knew its folder would differ from
  one folder to the next, against rule 10.

## Rules that must always hold
1. Every key's frame, and every frame of a hold, is its figure cell for cell, always in the same
   place. Without keys, my first and last frames are the two figures.
2. A move's frames have only its own two figures' colors.
3. Timing never changes a drawing: on one stage, the same two figures and pairs, melted equally far,
   give the same frame, whatever the ease, length or other keys. The way back is its own melt.
4. What I pair by hand is paired, and the automatic matching keeps off those regions.
5. A region with a partner travels to it. It doesn't fade away and come back.
6. A region with no partner shrinks away or grows in, and the report names it. It shows only in its
   own shrinking or growing shape, without exception.
7. The strip marks each split, join and vanishing at the frame and the place where it happens.
8. `--on` never changes how many frames a shot has, or how long it plays.
9. `--on` invents no drawing and shows none early: each frame is one that the same run without it
   shows, on that frame or an earlier one.
10. With `--on 1`, everything printed and saved is the same as without `--on`.
11. Saving never removes a file that melt didn't save there, or that has changed since.
12. A region that has the same letter and the same cells of the stage in both figures, and is its own
    only partner, is *still*, unless a pair sends one of its cells elsewhere. It keeps its place and
    shape in every frame of the move. Other things may pass in front of it, and a full stage's
    background still shows through gaps.

## Other rules that a user would notice
- Size and position are compared relative to each figure's painted cells, and color as the eye sees it.
  Color alone or position alone never rules out a match. Regions that differ in both may be left alone.
- A region that's left over becomes a piece of an automatically matched one, if that has exactly its
  color, is near it, and has size to spare. That's an automatic split or join.
- A region that holds a landmark gets no automatic partner at all. So if a frog is one green region,
  pairing only its toe with a boot sends the whole frog into the boot. More pairs share it out.
- Where two figures fill the stage and nothing would get a partner, the region of each with the most
  cells is matched, the first in reading order on a tie. Nothing else splits from it or joins it.
- Two solid figures of one size don't fill a stage that a third keyed figure has made larger. Their
  move then has blank cells, which aren't taken for a color, and gets no background or forced match.
- A figure that can't be exactly in the middle of the stage stands half a cell to the left.
- Three keys in a row with one figure make two holds, and two lines of the report.
- With `--on`, a key is a drawing too, on its own frame, even between two Nth frames (rule 1). So is
  the last frame without keys. It stays up until the next drawing, and doesn't restart the count.
- A move with no Nth frame between its keys has no in-betweens, and cuts from one figure to the other.
- A pair that names no figures goes from the first figure typed to the second, whatever the keys' order.
- A pair may name its figures in a scene without keys too, if their names are one word and differ.
- The word `key` alone on a line is still a row, of the letters k, e and y.
- Where partners differ in color, the new color runs down the whole figure in one wave.
- Smaller regions are drawn in front of larger ones. A piece can be wholly hidden for some frames and
  come out again, even while it's shrinking away.
- An outline whose fill is a quarter of it or more stays behind that fill when a gap opens, if the fill
  is still mostly within its bounds. But one that gaps cut into strokes, each smaller than the fill,
  moves as a line, and may wobble over the fill's edge.
- What's set into a region counts toward its size, for that and for the background, unless it's still.
- A limb that would swing out of the frame is squashed against its edge. Extra dots give it room.
- A region with no partner shrinks into, or grows from, the neighbor that it touches most, and keeps
  touching it, within README.md's limits. Of two such regions that touch, only one goes into the other.
  If that neighbor goes first, it stays on what the neighbor went into. In an empty outline, it goes
  to one side.
- A piece stays in one part on its way, by a thin strand if need be, and runs one to each of its
  landmarks if it has cells enough. Thin gaps between pieces are filled, unless the figures have a
  gap there too. A still region doesn't fill its side of one. Nor is a gap filled between a piece and
  the background, or a still region that nothing is joined to.
- A piece that touches a still region in both figures stays joined to it, as an arm does to a shoulder.
  But if the place where they touch travels with the piece, it slides freely, as a box does on a floor.
- If both figures fill the stage, with no blank cell, the largest region that has a partner is taken
  for the background, and shows through any gap. Things cross it as they would a blank stage.
- A split is marked on the first frame from which the pieces never again touch in one color, and a join
  on the first where they do. Unrelated pieces that only pass over each other get no mark, and nor do
  separate regions that touch and then part.
- Two letters may have one color. Pieces that end up side by side in it are marked when their letters
  part, since nothing else does.
- Pieces that share a cell may never be seen to touch. They split on the first frame that shows both,
  and join after the last, with the mark on the smaller. If no frame shows both, a split is marked on
  the move's second drawing and a join on its last.
- A mark is at the middle of the seam or piece, as last seen before a split or vanishing, or first seen
  at a join or appearance. If that middle is off it, as with a ring, the mark is on its nearest cell.
- With `--on`, marks go by the frames as they're shown. So none is on a repeated frame, and what would
  only have shown on an in-between that isn't drawn doesn't count.
- The report's events give cells of the frame. Regions are named by cells of their own figure.
- Frame numbers in file names have three digits or more, so from 1,000 on they don't sort by name.
- No scene is refused for its size, though thousands of regions are slow: 128 by 128 cells of random
  colors take some 20 s, and 256 by 256 take over 5 GB. Each move is worked out and kept by itself:
  1,000 between the frog and the prince take 14 s and 200 MB.
- play.svg gives every frame the same time, the last too. A viewer that can't animate shows the first.
- The command refuses to save if the scene is in the folder under a name that saving uses, which
  includes that of any frame of the format.
- A frame has changed if its bytes have, whatever its date. One that's now a link, can't be read, or
  was saved before melt kept a record, stays. So do those of a run that failed before its last frame.
- The same scene and options always give the same files.
