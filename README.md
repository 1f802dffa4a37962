# Frog Into Prince

`melt` is a command for animators, which makes the frames in between two figures. You type each figure
as a grid of colored letters. It matches up their parts and melts each into its partner, so that limbs
travel and don't fade away. It prints or saves the frames, with a report and a strip that show where
pieces split, join, vanish or appear.

## A first melt

Build the command with `stet build -o tmp/melt`. It reads a *scene*, which is a text file of colors and
figures. Save this one as tmp/hop.scene:

```
color G green frog
color Y gold crown

figure frog
........
GGG.....
G.G.....

figure prince
.....YYY
.....GGG
.....G.G
```

Then ask for four frames, counting both figures. They're printed as letters, and the report follows.

```
$ tmp/melt tmp/hop.scene -n 4
frame 1
........
GGG.....
G.G.....

frame 2
........
..GGG...
..G.G...

frame 3
....Y...
...GGG..
...G.G..

frame 4
.....YYY
.....GGG
.....G.G

frog into prince

Matched automatically
  frog (G at 1,2) -> frog (G at 6,2)

No partner, so it grows in
  crown (Y at 6,1)

What happens where
  1. frame 3, cell 5,1: crown (Y at 6,1) appears
```

For pictures, name a folder to save them in. Try `tmp/melt examples/frog.scene -o tmp/frog`, and then
open tmp/frog/play.svg or tmp/frog/strip.svg in a browser. Frames are as fine as the figures, so larger
ones melt more smoothly.

## Options

| Option | Meaning |
|-|-|
| `-o FOLDER` | Save frame-001.svg and the rest, play.svg, strip.svg and report.txt. Without it, the frames and the report are printed. |
| `-n N` | Make N frames, counting both figures. N is 2 to 65,535, and 12 if it's left out. It's refused with keys. |
| `--on N` | Draw in-betweens on every Nth frame, so `--on 2` shoots on twos. N is 1 to 12, and 1 if it's left out. |
| `--format svg`, `ppm` or `txt` | Save the frames in this format. The strip and play.svg are always SVG. |
| `--scale N` | Give a saved frame's cell N pixels along each side. N is 1 to 255, and 12 if it's left out. |
| `--fps N` | Show N frames a second in play.svg, which loops and has no scripts. N is 1 to 60, and 12 if it's left out. |

Saving replaces those files. It removes a frame past the shot's end only if a longer run saved it there,
in the same format, and it hasn't changed since. To tell, it keeps a hidden record in the folder, such
as .melt-svg.sha256. Any other frames of that format past the end stay, and a line on standard error
counts them and names the first. That isn't a failure.

The exit code is 1 for a mistake in the scene, 2 for a bad option or a scene that can't be read, and 3 if
the output couldn't be written. A closed pipe, as with `| head`, ends it quietly with 141.

## Writing a scene

- `color LETTER COLOR [label]` gives a letter any opaque CSS color that has no spaces in it, such as
  `gold` or `#3a9d4f`. `color . COLOR` paints the blank cells, which are otherwise transparent in SVG
  and white in PPM.
- `figure NAME` is followed by its rows, with a dot for each blank cell. A short row ends in blanks.
  A blank row needs at least one dot, and an empty line between rows is refused. A scene without keys
  has exactly two figures.
- `pair COLUMN,ROW COLUMN,ROW [label]` sends a cell of the first figure to a cell of the second, as a
  toe to a foot. Both count from 1, at that figure's top left. Such a pair of cells is a *landmark*.
  examples/wave.scene uses four to say which limb becomes which.
- A line that starts with `#` is a comment, even among a figure's rows.

## How figures melt

A *region* is a group of cells of one letter that touch at a side or a corner. A pair makes *partners*
of the two regions that hold its cells. To split a region, pair it with several, and to join regions,
pair several with one. Those that aren't in a pair are matched by color, size and position. The report
names each by its first cell, which you can copy into a `pair` line to correct a match.

A region is *still* if it has the same letter and the same cells of the frame in both figures, it's its
own only partner, and no pair sends one of its cells elsewhere. It then keeps its place and shape, though
other things may pass in front of it. Scenery that differs by even one cell melts like anything else, and
may be dragged by what touches it.

A region with no partner is *lone*. It shrinks into a neighbor, or grows from one, and touches it at a
side or a corner for as long as it shows. There are three limits. The neighbor may be out of sight, or
all gone. Another lone region may pass in front of the place where they touch. And it isn't moved out of
the frame, or behind something, to reach a neighbor that's hemmed in.

A *piece* is what moves: a region with whatever is set into it, as an eye is into a face, or its share
of that if the region splits or joins. A still region's piece leaves out what's inside it. So does that
of an outline that gaps cut into strokes, and that of a lone region which is mostly fill or is around a
region that has a partner. Any other outline can turn solid as what's inside it leaves. Each piece is
drawn by itself, and then they're stacked to make the frame, so one can go out of sight behind another.

## Timing a shot

With *keys*, a scene times a whole shot among any number of figures. Save this one as tmp/leap.scene:

```
color G green frog

figure sit
GG.......
GG.......

figure crouch
GGGG.....

figure land
.......GG
.......GG

pair crouch 4,1 land 9,1 nose

key 1 sit
key 2 sit
key 3 crouch ease-in
key 6 land
```

```
$ tmp/melt tmp/leap.scene
frame 1
GG.......
GG.......

frame 2
GG.......
GG.......

frame 3
.........
GGGG.....

frame 4
.........
.GGGG....

frame 5
....G....
...GGG...

frame 6
.......GG
.......GG

sit holds, frames 1 to 2

sit into crouch, frames 2 to 3

Matched automatically
  frog (G at 1,1) -> frog (G at 1,1)

crouch into land, frames 3 to 6

Paired by hand
  frog (G at 1,1) -> frog (G at 8,1): nose
```

- `key FRAME FIGURE [EASE]` puts a figure on a frame. There are at least two keys, rising from frame 1
  to at most 65,535, and the last ends the shot. Each figure then needs its own one-word name.
- Neighboring keys with the same figure make a *hold*. Others make a *move*, which melts as above. A
  scene without keys is one move.
- All frames share one *stage*, which is as wide as the widest figure that has a key, and as tall as the
  tallest. Each figure stands at the bottom, in the middle.
- An ease shapes the move that leaves its key, and is refused where none does. At fraction t of the
  move's time, the melt has gone t with no ease, t² with `ease-in` and 1−(1−t)² with `ease-out`. With
  `ease-in-out` it's 2t² until halfway, and then 1−2(1−t)².
- `pair FIGURE COLUMN,ROW FIGURE COLUMN,ROW [label]` serves every move between those two figures, in
  either direction. A pair without names needs a scene of just two figures. A pair that no move uses
  is refused.

The report gives the holds and moves in order. Its frames and events are numbered through the whole
shot, as they are on the strip, which also names each key's figure.

## Shooting on twos

With `--on N`, in-betweens are drawn on every Nth frame, counting from frame 1 through the whole shot.
On twos that's frames 1, 3, 5 and so on, and on threes it's 1, 4, 7. Each is just what that frame shows
without `--on`, and it stays up until the next drawing. A key is always drawn on its own frame, even
between two of those, and so is the last frame of a scene without keys.

A repeated frame has its own number, file, panel and time in play.svg, so the shot is as long as ever.
The strip and the report mark each event on the drawing that first shows it.

## What's proved

These hold for every run that finishes. The proofs start once the scene and the options are read, and
stop at each frame's letters. Unless a piece is still, they say how many cells it has, and not which.

Of frames and timing:
- Every key's frame, and every frame of a hold, is its figure cell for cell, at the bottom and in the
  middle of a stage that just fits the keyed figures.
- Every cell of a move's frames has a letter of one of its own two figures, or is blank. It's never blank
  if both fill the stage.
- Each drawing of a move is made for exactly the fraction of the melt that its ease gives.
- The same fraction gives the same letters, whatever the ease, length, `--on` or other keys, as long as
  the stage, colors, figures and pairs are the same and in one order.
- `--on` never changes the number of frames. Each shows what the latest key or Nth frame does without it.

Of regions and pairs:
- The regions are just the groups of touching cells of one letter, and every painted cell is in one.
- A move has each pair that's between its two figures, turned the way that it goes, and no other.
- The two regions that hold a pair's cells are partners, and neither gets a partner that wasn't typed.
  One piece starts with the first cell and ends with the second.
- The report names every lone region, under the heading for shrinking away or for growing in.

Of pieces:
- Every cell of every region is in a piece. A region has a piece for each partner, and a lone region is
  all in one.
- A piece with a partner is drawn in every frame, with a number of cells between those of its two ends.
  A lone piece goes from whole to nothing, or from nothing to whole, and never turns back. These sizes
  count hidden cells too.
- In an in-between, a piece shows wherever it's drawn, unless another is drawn there in front of it.
- A lone piece shows only where it's drawn.
- A region that was found to be still is drawn on just its own cells in every frame. It shows nowhere
  else, unless it's the background that fills the gaps when the figures leave no cell blank.

Of saving:
- A file is only removed just after it has passed the check against the folder's record.

## What's only tested

Reading and writing:
- The scene and the options are read as this page says, and a scene without keys gets its figures on
  its first and last frames. The examples above print what they show.
- The letters are printed and saved faithfully as text, SVG and PPM. play.svg has each frame in turn,
  for its own time.
- Saving replaces only the files that are named above, and only melt's own unchanged frames pass the
  record's check. That's tried on generated histories of a folder. An edit in the instant between the
  check and the removal would be lost.
- Each mark has the right frame and place, with and without `--on`. Marks are compared with a slow model
  on generated scenes, and then with the strip's rings and the report's lines.
- The rest of the report is right, including which move's title a lone region is under.

In-betweens:
- The automatic matching picks sensible partners, and every still region is found.
- A piece takes in no more than what's set into its region, or would be but for a gap. The smaller
  region is the one in front. A piece only fills blank cells that are cracks, or gaps in a full stage.
- The pieces' places and colors follow the ease, as do the sizes of those with partners.
- Limbs travel and stay joined. On 300 generated scenes, each landmark goes from its cell to its partner
  without a jump, and its piece is drawn less than two cells from it. On 30 with larger figures, it's
  drawn on or next to each. A piece with too few cells to stretch between its landmarks can be further.
- A gap in an outline doesn't flood its fill, at each place on one box and on 150 generated ones.
- Shapes slide along a floor, or across a painted sky, unchanged.
- A lone region stays on its neighbor. That's tried on the frog's tongue in a move of 5,003 frames, and
  on 80 generated tails, both ways. It keeps its shape as it's moved to do so, and on generated outlined
  figures it never shows more cells than were typed.
- The command doesn't crash on generated or damaged scenes.

How good the in-betweens look was judged by eye, and that a browser plays play.svg was checked by hand,
in Chromium.

## Working on it

`stet prove --thorough` checks the proofs, and `stet test --thorough --scripts` runs the tests. NOTES.md
has the rules that a change has to keep. In src/, parser.stet reads a scene, and shots.stet cuts it into
holds and moves. For each move, cast.stet matches the regions, bodies.stet decides which cells go with
each, tracks.stet makes the pieces, rig.stet ties them together, and morph.stet draws them. A module's
tests are beside it, and share what's in helpers.tests and sketches.tests.
