# Notes

## Open questions about the spec
- The spec gives no file format, so README.md defines one.
- The two figures may be grids of different sizes, and frames need one size. "Cell for cell" is taken
  to allow blank cells around the smaller figure, which stands at the bottom, in the middle.
- "Override" is taken strictly: a region that holds a landmark gets no automatic partner at all. So
  if a frog is one green region, pairing only its toe with a boot sends the whole frog into the boot.
  More pairs share it out.
- Going behind another piece isn't taken to be fading. So a small piece can be wholly hidden for some
  frames and come out again, even while it's shrinking away. With `-n 24`, the frog's tongue is gone
  in frame 16 and back in 17. Should a cell of each always show? It would be a speck on whatever is in
  front, and two pieces of one cell that meet still couldn't both show.
- Only a region is said to split or join. Two regions that touch in one figure and are apart in the
  other get no mark, though the silhouette comes apart. Should they?
- Frame numbers have three digits or more, as `frame-%03d` expects. So from 1,000 frames on, sorting
  the files by name puts them out of order. Should a long run pad them all to five?
- The spec gives no limits, and figures have none. The frame count and the scale are limited only by
  their types, to 65,535 and 255. Matching compares every region with every other, so thousands of
  them are slow: 128 by 128 cells of random colors take some 20 s, and 256 by 256 take over 5 GB.
  Should such a scene be refused?

## Rules that must always hold
1. My first and last frames are the figures that I typed, cell for cell.
2. No frame has a color that isn't in one of my two figures.
3. What I pair by hand is paired, and the automatic matching keeps off those regions.
4. A region with a partner travels to it. It doesn't fade away and come back.
5. A region with no partner shrinks away or grows in, and the report names it.
6. The strip marks each split, join and vanishing at the frame and the place where it happens.

## Other rules that a user would notice
- Size and position are compared relative to each figure's painted cells, and color as the eye sees it.
  Color alone or position alone never rules out a match. Regions that differ in both may be left alone.
- A region that's left over becomes a piece of an automatically matched one, if that has exactly its
  color, is near it, and has size to spare. That's an automatic split or join.
- Frames are evenly spaced in time, with no easing.
- Where partners differ in color, the new color runs down the whole figure in one wave.
- Smaller regions are drawn in front of larger ones.
- A limb that would swing out of the frame is squashed against its edge. Extra dots give it room.
- A region with no partner shrinks into, or grows from, the neighbor that it touches most.
- A piece stays in one part on its way, by a thin strand if need be, and runs one to each of its
  landmarks if it has cells enough. Thin gaps between pieces are filled, unless the figures have a
  gap there too.
- If both figures fill the stage, with no blank cell, the largest region that has a partner is taken
  for the background, and shows through any gap. If none has a partner, the largest of all does.
- A split is marked on the first frame from which the pieces never again touch in one color, and a join
  on the first where they do. Unrelated pieces that only pass over each other get no mark.
- Two letters may have one color. Pieces that end up side by side in it are marked when their letters
  part, since nothing else does.
- Pieces that share a cell may never be seen to touch. They split on the first frame that shows both,
  and join after the last, with the mark on the smaller. If no frame shows both, a split is marked on
  the second frame and a join on the last.
- A mark is at the middle of the seam or piece, as last seen before a split or vanishing, or first seen
  at a join or appearance. If that middle is off it, as with a ring, the mark is on its nearest cell.
- The report's events give cells of the frame. Regions are named by cells of their own figure.
- The command refuses to save if that would replace or remove the scene file.
- The same scene and options always give the same files.
