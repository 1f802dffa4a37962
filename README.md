# Frog Into Prince

`melt` turns one typed figure into another, and makes the frames in between. It matches up their
regions, warps each toward its partner and blends their distance fields, so limbs travel and don't
fade. It also draws a strip that rings each place where a piece splits, joins, vanishes or appears.

    stet build -o tmp/melt
    tmp/melt examples/frog.scene -o tmp/frog     # then open tmp/frog/strip.svg
    tmp/melt examples/wave.scene -n 5            # prints the frames as letters

| Option | Meaning |
|-|-|
| `-o FOLDER` | Save frame-001.svg and the rest, strip.svg and report.txt. Without it, the frames and the report are printed. |
| `-n N` | The number of frames, counting both figures: 2 to 65,535, and 12 if it's left out. |
| `--format svg`, `ppm` or `txt` | How frames are saved. The strip is always SVG. |
| `--scale N` | Pixels along one side of a saved frame's cell: 1 to 255, and 12 if it's left out. |

Saving replaces those files, and removes frames of the same format that a longer run left there. The
exit code is 1 for a mistake in the scene, 2 for a bad option or a scene that can't be read, and 3 if
the output couldn't be written.

## A scene

    # A line that starts with # is a comment.
    color G #3a9d4f body
    color Y gold crown

    figure frog
    .GGG.
    GGGGG
    G...G

    figure prince
    .YYY.
    ..G..
    GGGGG
    ..G..
    .G.G.

    pair 1,3 2,5 left toe to foot
    pair 5,3 4,5 right toe to foot

- `color LETTER COLOR [label]` takes any opaque CSS color that has no spaces in it. `color . COLOR`
  sets a background. Without one, blank cells are transparent in SVG and white in PPM.
- `figure NAME` is followed by its rows, with a dot for each blank cell. A short row ends in blanks.
- `pair COLUMN,ROW COLUMN,ROW [label]` sends a cell of the first figure to a cell of the second, and
  so pairs their regions. Both count from 1, at that figure's top left. To split a region, pair it
  with several. To join regions, pair several with one.

A *region* is cells of one letter that touch at a side or a corner. Those that aren't in a pair are
matched by color, size and position. The report names each by its first cell, which you can copy into
a `pair` line to correct a match. Frames are as fine as the figures, so larger ones melt more smoothly.

## What's checked

Proved, for every run that finishes:
- The first and last frames' letters are the figures, cell for cell, with blanks around them.
- Every cell of every frame is blank, or has a letter that one of the figures has.
- Regions that were paired by hand are linked, and get no other partner. Finding the region that a
  landmark is in is only tested.
- A piece with a partner is drawn with at least as many cells as the smaller of its two ends. One with
  no partner goes steadily from whole to nothing, or from nothing to whole. Both counts are from
  before pieces are stacked, and a smaller piece may pass in front of a larger one.

Only tested: reading the scene, turning letters into SVG and PPM, the automatic matching, that limbs
travel and stay joined, that the report names every region with no partner, and the frame and place of
each mark on the strip. That it never panics is tested on generated scenes. How good the in-betweens
look was judged by eye.
