# Reviews

## 2027-01-07, of commit 2537083

One bug was found, in saving. None was found in the frames, the marks or `--on`.

### Bug: saving deletes frames that melt never made, and doesn't say so

    mkdir shot
    for n in 025 026 101; do echo 'drawn by hand' > shot/frame-$n.svg; done
    tmp/main examples/frog.scene -o shot -n 24 --on 2

- **Right answer:** the three files are still there, or the command refuses and changes nothing.
  README.md says that saving removes frames "that a longer run left there". No run had ever saved in
  this folder, and none of the three has the name of a file that this run writes. The animator cuts
  these shots together with hand-drawn ones (TICKET.md), so hers may well follow on from frame 24.
- **What it did:** it deleted all three and exited with 0, with no word of it in the report or on
  standard error. `--format ppm` does the same to .ppm files.

### For the owner to decide

README.md or NOTES.md allows each of these, but they could hurt. In the figures, `/` ends a row.

1. **An outline that stays put turns solid when its fill leaves.** Take a 7 by 7 outline around a
   5 by 5 fill, and then the same outline in the same place, empty, with the fill beside it. With
   `-n 5`, frame 3 has a solid, round blob of 36 cells where both figures have the same square
   outline of 24. It thickens and loses its corners if the fill shrinks away, too.
2. **Cells copied from the report can pair the wrong regions.** Type `A.B.C` as f0 and `C.A.B` as f1,
   with `key 1 f1` and `key 5 f0`. The report has `C at 1,1 -> C at 5,1`, but `pair 1,1 5,1` pairs B
   with A, since a pair without names starts in the first figure typed. README.md suggests the copying,
   and only NOTES.md gives that rule.
3. **A region with a partner can be wholly hidden.** From `AAA.BBB....` to `....BBB.AAA`, three rows
   of each, with `-n 5`, frame 3 has no A. It's also possible where nothing crosses: two nested regions
   that swap sizes lost the inner one for a frame. The strip and the report say nothing of either.
4. **On a painted background, a passing gap shows the wrong color.** Put four rows of sky, `BBBBBBBBBB`,
   over three of ground, `CAAACCCCCC`, and then `CCCCCCAAAC`. The two stretches of ground are matched
   by size and swap places, and sky shows down to the bottom row in every in-between.
5. **Past frame 999, the files don't sort by name.** With `-n 1200`, frame-1000 comes right after
   frame-100, so a program that imports them in that order plays them wrongly.

### What was tried

- 6,000 random shots with keys, eases and pairs, each on ones and on twos to twelves. Every frame was
  the latest key's or Nth frame's, no mark was on a repeat, and the same events were reported.
- Thousands of random scenes of blocks, noise and nested outlines, with a letter for each region and up
  to 12 pairs. None panicked, no lone region swelled, and each was marked on the right frame.
- A figure into itself, and figures that slide by whole cells, with and without pairs: all exact. On a
  half cell, the regions of a speckled figure round different ways, and it's jumbled for that frame.
- Odd values of `--on`, a byte order mark, CRLF, text that isn't UTF-8, CSS colors, markup and control
  characters in names, blank and one-cell figures, and a scene from a pipe.
- Saving through a link, over links and folders with frames' names, over the scene, and twice at once,
  and printing to a full disk. Each worked, or failed with a message and the right exit code.
- play.svg on threes in Chromium, which showed each frame in turn, and the strip on twos, by eye.
- Large input: the frog at 16 times its size took 4 s, 128 by 128 cells of rings, dots or noise took up
  to 8 s, and 65,535 frames on twelves were printed in 7 s and 1.1 GB.
