# Reviews

## 2027-01-07, of commit 2537083

One bug was found, in saving. None was found in the frames, the marks or `--on`.

### Bug: saving deletes frames that melt never made, and doesn't say so

    mkdir shot
    for n in 025 026 101; do echo 'drawn by hand' > shot/frame-$n.svg; done
    tmp/main examples/frog.scene -o shot -n 24 --on 2

- **Right answer:** the three files are still there, or the command refuses and changes nothing.
  README.md says that saving removes frames "that a longer run left there". No run had ever saved in
  this folder, and none of the three has the name of a file that this run writes. The animator cuts
  these shots together with hand-drawn ones (TICKET.md), so hers may well follow on from frame 24.
- **What it did:** it deleted all three and exited with 0, with no word of it in the report or on
  standard error. `--format ppm` does the same to .ppm files.

### For the owner to decide

README.md or NOTES.md allows each of these, but they could hurt. In the figures, `/` ends a row.

1. **An outline that stays put turns solid when its fill leaves.** Take a 7 by 7 outline around a
   5 by 5 fill, and then the same outline in the same place, empty, with the fill beside it. With
   `-n 5`, frame 3 has a solid, round blob of 36 cells where both figures have the same square
   outline of 24. It thickens and loses its corners if the fill shrinks away, too.
2. **Cells copied from the report can pair the wrong regions.** Type `A.B.C` as f0 and `C.A.B` as f1,
   with `key 1 f1` and `key 5 f0`. The report has `C at 1,1 -> C at 5,1`, but `pair 1,1 5,1` pairs B
   with A, since a pair without names starts in the first figure typed. README.md suggests the copying,
   and only NOTES.md gives that rule.
3. **A region with a partner can be wholly hidden.** From `AAA.BBB....` to `....BBB.AAA`, three rows
   of each, with `-n 5`, frame 3 has no A. It's also possible where nothing crosses: two nested regions
   that swap sizes lost the inner one for a frame. The strip and the report say nothing of either.
4. **On a painted background, a passing gap shows the wrong color.** Put four rows of sky, `BBBBBBBBBB`,
   over three of ground, `CAAACCCCCC`, and then `CCCCCCAAAC`. The two stretches of ground are matched
   by size and swap places, and sky shows down to the bottom row in every in-between.
5. **Past frame 999, the files don't sort by name.** With `-n 1200`, frame-1000 comes right after
   frame-100, so a program that imports them in that order plays them wrongly.

### What was tried

- 6,000 random shots with keys, eases and pairs, each on ones and on twos to twelves. Every frame was
  the latest key's or Nth frame's, no mark was on a repeat, and the same events were reported.
- Thousands of random scenes of blocks, noise and nested outlines, with a letter for each region and up
  to 12 pairs. None panicked, no lone region swelled, and each was marked on the right frame.
- A figure into itself, and figures that slide by whole cells, with and without pairs: all exact. On a
  half cell, the regions of a speckled figure round different ways, and it's jumbled for that frame.
- Odd values of `--on`, a byte order mark, CRLF, text that isn't UTF-8, CSS colors, markup and control
  characters in names, blank and one-cell figures, and a scene from a pipe.
- Saving through a link, over links and folders with frames' names, over the scene, and twice at once,
  and printing to a full disk. Each worked, or failed with a message and the right exit code.
- play.svg on threes in Chromium, which showed each frame in turn, and the strip on twos, by eye.
- Large input: the frog at 16 times its size took 4 s, 128 by 128 cells of rings, dots or noise took up
  to 8 s, and 65,535 frames on twelves were printed in 7 s and 1.1 GB.

## 2027-01-07, of commit 5f3cc86

Two bugs were found, both in in-betweens of drawings where most things stay put. The code is the same
as in the review above, so its bug in saving is still open.

### Bug: a one-cell gap in an outline floods the figure with the outline's color

    { printf 'color K black\ncolor Y gold\n'
      for gap in K .; do
        echo "figure box$gap"; echo KKKKKKKKKKKK
        for right in K K K K K $gap K K K K; do echo KYYYYYYYYYY$right; done
        echo KKKKKKKKKKKK
      done; } > gap.scene
    tmp/main gap.scene

- **Right answer:** a gold box with a black outline in every frame. The figures differ in one cell of
  the outline, and the fill is the same 100 cells in the same place. The report matches K with K and Y
  with Y, and a region with a partner "doesn't fade away and come back" (NOTES.md, rule 5). README.md
  allows an outline to turn solid "as what's inside it leaves", as in item 1 above, but here nothing
  leaves.
- **What it did:** the outline wears away until frame 5, and on frame 6 the box turns black. Frames 1 to
  12 show 100, 100, 100, 100, 100, 10, 22, 40, 55, 73, 90 and 100 gold cells. Frame 6 differs from the
  first figure in 124 of its 144 cells. The exit code is 0, and neither the report nor the strip marks it.
- A round, outlined face of 16 by 16 goes black too, when it gains a mouth that reaches its edge. With a
  gap in that face's outline, pairing the outline and the fill by hand didn't help. If the box has
  another gap in both figures, no frame is more than 3 cells off.

### Bug: a floor that's the same in both figures stands on end when something crosses it

    printf '%s\n' 'color A red box' 'color C green floor' \
      'figure left'  AAAA AAAA AAAA AAAA CCCCCCCCCCCC \
      'figure right' ........AAAA ........AAAA ........AAAA ........AAAA CCCCCCCCCCCC > floor.scene
    tmp/main floor.scene -n 5

- **Right answer:** the box slides two cells a frame, and the floor stays. The report matches the floor
  with itself, in the same cells, so it has nowhere to travel. The program gives just that with
  `pair 1,5 1,5` and `pair 12,5 12,5`, but no page says that still scenery has to be pinned.
- **What it did:** the floor turns end over end, in front of the box, with exit code 0 and no mark.

      AAAA........  ..AAAA......  ....ACCA....  ......AAAA..  ........AAAA
      AAAA........  ..AAAA......  ....ACCC....  ......AAAA..  ........AAAA
      AAAA........  ..CAAA......  ....ACCC....  ......AAAC..  ........AAAA
      AAAA........  ..CCCA......  ....ACCA....  ......ACCC..  ........AAAA
      CCCCCCCCCCCC  ...CCCCCCCC.  .....CC.....  .CCCCCCCC...  CCCCCCCCCCCC

- On floors of 12 to 30 cells, it happened whenever the box had more cells than the floor and went
  more than half of the floor's length. It also happens under a painted sky.
- Slide the frog of examples/frog.scene from one end of a one-row floor of 70 cells to the other, with
  `-n 5`. In frame 3, only 4 cells of the floor are left in the bottom row, and the frog's legs and arms
  are crumpled into one heap. With no floor, every frame is exact. The prince does much the same.

### For the owner to decide

1. **A row that starts with `#` is dropped without a word.** README.md makes it a comment, but `#` is a
   common ink in typed pictures. The rows `AAA`, `#AA` and `AAA` make a figure two rows tall, with exit
   code 0, though a `#` anywhere else in a row is refused, and so is an empty line there.

### What was tried

- Each painted cell of the frog and of the prince erased in turn, 810 scenes. No in-between was more
  than 15 cells from the whole figure.
- Things that move among still scenery, on blank and painted stages: floors, a post, stars and other
  balls. Besides the bugs, a few cells of a thick floor rise into a painted sky, or between the frog's toes.
- 2,500 random eased moves of 200 frames, with up to 6 pairs, for a jump next to a key. None panicked,
  and no frame beside a key was more than 7 cells from it.
- A shot's file cut short at every byte, and figures named `key` and `pair`. Each ran or was refused with 1.
- Saving over frames that are links to each other. Hard links were replaced, and symbolic ones were
  refused with 3. Odd folder names, and a file in the folder whose name isn't UTF-8, did no harm.
- Line art of 128 by 128 cells took about 1 s, a dithered sky 10 s, a painted stage of 320 by 200 4 s,
  and 500 pairs 2 s.
