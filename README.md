# Frog Into Prince

`melt` turns one typed figure into another, and makes the frames in between. It matches up their
regions, warps each toward its partner and blends their distance fields, so limbs travel and don't
fade. It also draws a strip that rings each place where a piece splits, joins, vanishes or appears.
With keys, it times a whole shot of holds and eased moves among any number of figures.

    stet build -o tmp/melt
    tmp/melt examples/frog.scene -o tmp/frog     # then open tmp/frog/play.svg or strip.svg
    tmp/melt examples/wave.scene -n 5            # prints the frames as letters

| Option | Meaning |
|-|-|
| `-o FOLDER` | Save frame-001.svg and the rest, play.svg, strip.svg and report.txt. Without it, the frames and the report are printed. |
| `-n N` | The number of frames, counting both figures: 2 to 65,535, and 12 if it's left out. It's refused with keys. |
| `--on N` | Draw in-betweens on every Nth frame, so `--on 2` shoots on twos: 1 to 12, and 1 if it's left out. |
| `--format svg`, `ppm` or `txt` | How frames are saved. The strip and play.svg are always SVG. |
| `--scale N` | Pixels along one side of a saved frame's cell: 1 to 255, and 12 if it's left out. |
| `--fps N` | Frames a second in play.svg, which loops in a browser and has no scripts: 1 to 60, and 12 if it's left out. |

Saving replaces those files. It removes a frame past the shot's end only if a longer run saved it there,
in the same format, and it hasn't changed since. To tell, it keeps a hidden record in the folder, such
as .melt-svg.sha256. Any other frames of that format past the end stay, and a line on standard error
counts them and names the first. That isn't a failure.

The exit code is 1 for a mistake in the scene, 2 for a bad option or a scene that can't be read, and 3 if
the output couldn't be written. A closed pipe, as with `| head`, ends it quietly with 141.

## A scene

    # A line that starts with # is a comment.
    color G #3a9d4f body
    color Y gold crown

    figure frog
    .GGG.
    GGGGG
    G...G

    figure prince
    .YYY.
    ..G..
    GGGGG
    ..G..
    .G.G.

    pair 1,3 2,5 left toe to foot
    pair 5,3 4,5 right toe to foot

- `color LETTER COLOR [label]` takes any opaque CSS color that has no spaces in it. `color . COLOR`
  sets a background. Without one, blank cells are transparent in SVG and white in PPM.
- `figure NAME` is followed by its rows, with a dot for each blank cell. A short row ends in blanks.
  A blank row needs at least one dot, and an empty line between rows is refused. A scene without keys
  has exactly two figures.
- `pair COLUMN,ROW COLUMN,ROW [label]` sends a cell of the first figure to a cell of the second, and
  so pairs their regions. Both count from 1, at that figure's top left. To split a region, pair it
  with several. To join regions, pair several with one.

A *region* is cells of one letter that touch at a side or a corner. Those that aren't in a pair are
matched by color, size and position. The report names each by its first cell, which you can copy into
a `pair` line to correct a match. Frames are as fine as the figures, so larger ones melt more smoothly.

A region is *still* if it has the same letter and the same cells of the stage in both figures, it's its
own only partner, and no pair sends one of its cells elsewhere. It then keeps its place and shape, though
other things may pass in front of it. Scenery that differs by even one cell melts like anything else, and
may be dragged by what touches it.

A region with no partner shrinks into a neighbor, or grows from one, and touches it at a side or a corner
for as long as it shows. There are three limits. The neighbor may be out of sight, or all gone. Another
shrinking or growing region may pass in front of the place where they touch. And it isn't moved off the
stage, or behind something, to reach a neighbor that's hemmed in.

## A shot

    key 1 frog
    key 6 frog ease-in
    key 12 crouch ease-out
    key 24 prince

    pair crouch 1,14 prince 6,34 toe

- `key FRAME FIGURE [EASE]` puts a figure on a frame. There are at least two keys, rising from frame 1
  to at most 65,535, and the last ends the shot. Each figure then needs its own one-word name.
- Neighboring keys with the same figure make a *hold*. Others make a *move*, which melts as above.
- The stage is as wide as the widest figure that has a key, and as tall as the tallest. Each stands at
  the bottom, in the middle.
- An ease shapes the move that leaves its key, and is refused where none does. At fraction t of the
  move's time, the melt has gone t with no ease, t² with `ease-in` and 1−(1−t)² with `ease-out`. With
  `ease-in-out` it's 2t² until halfway, and then 1−2(1−t)².
- `pair FIGURE COLUMN,ROW FIGURE COLUMN,ROW [label]` serves every move between those two figures, in
  either direction. A pair without names needs a scene of just two figures. A pair that no move uses
  is refused.

The report gives the holds and moves in order. Its frames and events are numbered through the whole
shot, as they are on the strip, which also names each key's figure.

## On twos

With `--on N`, in-betweens are drawn on every Nth frame, counting from frame 1 through the whole shot.
On twos that's frames 1, 3, 5 and so on, and on threes it's 1, 4, 7. Each is just what that frame shows
without `--on`, and it stays up until the next drawing. A key is always drawn on its own frame, even
between two of those, and so is the last frame of a scene without keys.

A repeated frame has its own number, file, panel and time in play.svg, so the shot is as long as ever.
The strip and the report mark each event on the drawing that first shows it.

## What's checked

A *piece* is what moves: a region with whatever is set into it, as an eye is into a face, or its share
of that if the region splits or joins. A region with no partner is *lone*. If it's an outline, or is
around a region that has a partner, its piece leaves out what's inside. So does that of a still region,
or of an outline that gaps cut into strokes. Each piece is drawn by itself, and then they're stacked to
make the frame.

These are proved for every run that finishes. A scene without keys counts as one move.
- Every key's frame, and every frame of a hold, has its figure's letters cell for cell, at the bottom
  and in the middle of one stage, with blanks around them. That stage just fits the keyed figures.
- Every cell of a move's frames has a letter that one of its own two figures has, or is blank. It's
  never blank if both fill the stage.
- Each drawing of a move is made for exactly the fraction of the melt that its ease's curve gives. That
  the pieces' places and colors, and the sizes of those with partners, follow it is only tested.
- Timing never changes a drawing. The same fraction gives the same letters, whatever the ease, length,
  `--on` or other keys, as long as the stage, colors, figures and pairs are the same and in one order.
- `--on` never changes the number of frames. Each has the letters that the latest key or Nth frame has
  without `--on`, so no drawing is invented or shown early. With `--on 1`, each frame of a move is
  its own drawing.
- A move has each pair that's between its two figures, turned the way that it goes, and no other.
- A file is only removed once it has passed the check against the folder's record. That only melt's own
  unchanged frames pass it is only tested, on generated histories of a folder. An edit in the instant
  between the check and the removal would be lost.

And in each move:
- The regions are just the groups of touching cells of one letter, and every painted cell is in one.
- The two regions that hold a `pair`'s cells are partners, and neither gets a partner that wasn't
  typed. One piece starts with the first cell and ends with the second. That the in-betweens carry
  the one cell to the other is only tested.
- Every cell of every region is in a piece. A region with partners has a piece for each, and one with
  none is all in one lone piece. That a piece takes in nothing more than what's set into its region,
  or would be but for a gap, is only tested.
- The report, printed or saved, names every region that has no partner, under the right heading.
  That it's under the right move's title is only tested.
- A piece with a partner is drawn in every frame, with a number of cells between those of its two
  ends. A lone piece goes from whole to nothing, or from nothing to whole, and never turns back.
  These sizes count hidden cells too. So a piece can go out of sight, and an outline with a partner
  that isn't still can turn solid as what's inside it leaves.
- In an in-between, a piece shows wherever it's drawn, unless another is in front of it. So a color only
  drops out by going behind something, by shrinking away, or by changing to its partner's. That the
  smaller region is the one in front is only tested.
- A region that was found to be still is drawn on just its own cells in every frame. It shows nowhere
  else, unless it's a full stage's background. Finding the still regions is only tested.
- A lone piece shows only where it's drawn. One with a partner may also fill blank cells, and that
  those are just cracks, or gaps in a full stage, is only tested.

The proofs start once the scene and the options are read, and stop at each frame's letters. Unless
a piece is still, they say how many cells it has, and not which. These are only tested:
- Reading the scene and the options, and putting the figures of a scene without keys on its first and
  last frames.
- Printing or saving the letters as text, SVG and PPM, and which files saving replaces.
- That play.svg has each frame in turn, for its own time. That a browser plays it was checked by hand,
  in Chromium.
- The automatic matching, including that of the largest regions on a full stage, and the rest of the
  report.
- That limbs travel and stay joined. On 300 generated scenes, each landmark goes from its cell to its
  partner without a jump, and its piece is drawn less than two cells from it. On 30 with larger
  figures, it's drawn on or next to each. A piece with too few cells to stretch between its landmarks
  can be further from one.
- That a gap in an outline doesn't flood its fill, at each place on one box and on 150 generated ones.
- That shapes slide along a floor or across a painted sky unchanged.
- That a lone region stays on its neighbor: the frog's tongue in a move of 5,003 frames, and 80
  generated tails with tips, both ways.
- That a lone region never shows more cells than were typed, on generated outlined figures.
- The frame and place of each mark, with and without `--on`. They're compared with a slow model on
  generated scenes, and then with the strip's rings and the report's lines.
- That it never panics, on generated scenes.

How good the in-betweens look was judged by eye.
