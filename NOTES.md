# Notes

## Open questions about the spec
- The spec gives no file format, so README.md defines one.
- The two figures may be grids of different sizes, and frames need one size. "Cell for cell" is taken
  to allow blank cells around the smaller figure, which stands at the bottom, in the middle.
- "Override" is taken strictly: a region that holds a landmark gets no automatic partner at all. So
  if a frog is one green region, pairing only its toe with a boot sends the whole frog into the boot.
  More pairs share it out.

## Rules that must always hold
1. My first and last frames are the figures that I typed, cell for cell.
2. No frame has a color that isn't in one of my two figures.
3. What I pair by hand is paired, and the automatic matching keeps off those regions.
4. A region with a partner travels to it. It doesn't fade away and come back.
5. A region with no partner shrinks away or grows in, and the report names it.
6. The strip marks each split, join and vanishing at the frame and the place where it happens.
