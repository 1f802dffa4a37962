# Frog Into Prince

`melt` turns one typed figure into another, and makes the frames in between. It matches up their
regions, warps each toward its partner and blends their distance fields, so limbs travel and don't
fade. It also draws a strip that rings each place where a piece splits, joins, vanishes or appears.

    stet build -o tmp/melt
    tmp/melt examples/frog.scene -o tmp/frog     # then open tmp/frog/strip.svg
    tmp/melt examples/wave.scene -n 5            # prints the frames as letters

| Option | Meaning |
|-|-|
| `-o FOLDER` | Save frame-001.svg and the rest, strip.svg and report.txt. Without it, the frames and the report are printed. |
| `-n N` | The number of frames, counting both figures: 2 to 65,535, and 12 if it's left out. |
| `--format svg`, `ppm` or `txt` | How frames are saved. The strip is always SVG. |
| `--scale N` | Pixels along one side of a saved frame's cell: 1 to 255, and 12 if it's left out. |

Saving replaces those files, and removes frames of the same format that a longer run left there. The
exit code is 1 for a mistake in the scene, 2 for a bad option or a scene that can't be read, and 3 if
the output couldn't be written. A closed pipe, as with `| head`, ends it quietly with 141.

## A scene

    # A line that starts with # is a comment.
    color G #3a9d4f body
    color Y gold crown

    figure frog
    .GGG.
    GGGGG
    G...G

    figure prince
    .YYY.
    ..G..
    GGGGG
    ..G..
    .G.G.

    pair 1,3 2,5 left toe to foot
    pair 5,3 4,5 right toe to foot

- `color LETTER COLOR [label]` takes any opaque CSS color that has no spaces in it. `color . COLOR`
  sets a background. Without one, blank cells are transparent in SVG and white in PPM.
- `figure NAME` is followed by its rows, with a dot for each blank cell. A short row ends in blanks.
  A blank row needs at least one dot, and an empty line between rows is refused.
- `pair COLUMN,ROW COLUMN,ROW [label]` sends a cell of the first figure to a cell of the second, and
  so pairs their regions. Both count from 1, at that figure's top left. To split a region, pair it
  with several. To join regions, pair several with one.

A *region* is cells of one letter that touch at a side or a corner. Those that aren't in a pair are
matched by color, size and position. The report names each by its first cell, which you can copy into
a `pair` line to correct a match. Frames are as fine as the figures, so larger ones melt more smoothly.

## What's checked

A *piece* is what moves: a region with whatever is set into it, or its share of that if the region
splits or joins. A lone outline, or a lone region around one with a partner, is a piece without what's
inside it. Each piece is drawn by itself, and then they're stacked to make the frame.

Proved, for every run that finishes, of the film that the command makes from the scene that it read:
- The first and last frames' letters are the figures, cell for cell, with blanks around them.
- Every cell of every frame has a letter that one of the figures has, or is blank. It's never blank
  if the figures are one size and have no blank cell.
- The regions are just the groups of touching cells of one letter, and every painted cell is in one.
- The two regions that hold a `pair`'s cells are partners, and neither gets a partner that wasn't
  typed. One piece starts with the first cell and ends with the second, and its warp pins the one to
  the other at every moment. Where that pin goes, and that the drawing follows it, is only tested.
- Every cell of every region is in a piece. A region with partners has a piece for each, and one with
  none is a lone piece, whole.
- The report, printed or saved, names every region that has no partner, under the right heading.
- A piece with a partner is drawn in every frame, with a number of cells between those of its two
  ends. A lone piece goes steadily from whole to nothing, or from nothing to whole.
- In each frame between the ends, every cell that a piece is drawn in has that piece's letter, unless
  another piece is drawn there, in front of it. So a color only drops out of a frame by going behind
  something, by shrinking away, or by changing to its partner's. A paired piece may also fill blank
  cells. A lone one shows nowhere else, unless the figures have no blank cell and nothing has a
  partner. That only cracks and the gaps in such full figures are filled, and that the region in
  front is the smaller, is only tested.

The proofs start after the scene is parsed, and stop at each frame's letters. They say how many cells
a piece has, and not which. These are only tested:
- Reading the scene, and printing or saving the letters as text, SVG and PPM.
- The automatic matching, and the rest of the report.
- That limbs travel and stay joined. On 300 generated scenes, each landmark goes from its cell to its
  partner without a jump, and its piece is drawn less than two cells from it. On 30 with larger
  figures, it's drawn on or next to each. A piece with too few cells to stretch between its landmarks
  can be further from one.
- That a lone region never shows more cells than were typed, on generated outlined figures.
- The frame and place of each mark, which are compared with a slow model on generated scenes, and then
  with the strip's rings and the report's lines.
- That it never panics, on generated scenes.

How good the in-betweens look was judged by eye.
