// All that the animator types in a scene: colors, figures, pairs and keys.
import colors { Color }
import ./grid { Cell, Grid }
import ./moves { Move }
import ./sides { Both }
import ./stage { Room }
import ./timing { Ease, FrameCount }

// What a letter stands for. The label names its regions in the report, and may be empty.
pub data Ink { color: Color, label: Text }

// A palette has every letter of the figures. It has `blank` only if a background was chosen.
pub type Palette = Map<u8, Ink>

pub fn ink(palette: Palette, letter: u8) -> read Ink {
  palette.get(letter) else panic("a letter has no color")
}

pub data Figure { name: Text, letters: Grid<u8> }

// A painted cell of each figure, paired by hand. The label may be empty.
pub data Landmark { cells: Both<Cell>, label: Text = "" }

pub type FrameNumber = Int where 1 <= it <= 65_535

// Puts the figure with this index on a frame. The ease shapes the move that leaves it.
pub data Key { frame: FrameNumber, figure: Size, ease: Ease = :steady }

pub type Keys = List<Key>
  where it.size >= 2
    and it[0].frame == 1
    and every at in 1..it.size { it[at - 1].frame < it[at].frame }

// A landmark, and the indexes of the figures that its two cells are in.
pub data Pair { figures: Both<Size>, landmark: Landmark }

// Returns the landmark as a move meets it, or none if the move isn't between the pair's figures.
pub fn Pair.serving(self, ends: Both<Size>) -> Landmark? {
  if @figures == ends { return @landmark }
  if @figures.swapped() != ends { return none }
  Landmark { ..@landmark, cells: @landmark.cells.swapped() }
}

pub spec fn Pair.is_between(self, ends: Both<Size>) -> Bool {
  (@figures.from == ends.from and @figures.to == ends.to)
    or (@figures.from == ends.to and @figures.to == ends.from)
}

// The landmark has the pair's cell in each of the move's figures.
pub spec fn Pair.gives(self, landmark: Landmark, ends: Both<Size>) -> Bool {
  cells = @landmark.cells
  @is_between(ends)
    and if @figures.from == ends.from {
      landmark.cells.from == cells.from and landmark.cells.to == cells.to
    } else {
      landmark.cells.from == cells.to and landmark.cells.to == cells.from
    }
}

// Without keys, there are just two figures.
pub data Scene { palette: Palette, figures: List<Figure>, pairs: List<Pair>, keys: Keys? = none }

// Returns the keys that were typed, or else two that go from figure to figure in `count` frames.
pub fn Scene.timed(self, count: FrameCount) -> Keys {
  @keys else [Key { frame: 1, figure: 0 }, Key { frame: count, figure: 1 }]
}

// Returns the figures at the two ends of each move.
pub fn Scene.move_ends(self) -> Set<Both<Size>> {
  keys = @timed(2)
  spans =
    List.filled_by(keys.size - 1, at => Both { from: keys[at].figure, to: keys[at + 1].figure })
  Set.of(spans.filter(ends => ends.from != ends.to))
}

// The stage is as wide as the widest figure that has a key, and as tall as the tallest.
pub spec fn Scene.is_stage_of(self, room: Room, keys: [Key]) -> Bool {
  (every key in keys {
    key.figure < @figures.size and room.fits(@figures[key.figure].letters)
  })
    and (keys.size == 0
      or ((any key in keys { @figures[key.figure].letters.width == room.width })
        and any key in keys { @figures[key.figure].letters.height() == room.height }))
}

pub fn Scene.room_for(self, keys: [Key]) -> Room {
  claim @is_stage_of(result, keys)

  stage.room_for(keys.map(key => @figures[key.figure]))
}

// Returns the move between the figures with these indexes.
pub fn Scene.move(self, ends: Both<Size>, room: Room) -> Move {
  claim result.room == room and ends.from < @figures.size and ends.to < @figures.size
  claim result.figures.from == @figures[ends.from] and result.figures.to == @figures[ends.to]

  // It has each pair between its figures, turned the way that it goes, and no other.
  claim every pair in @pairs {
    if pair.is_between(ends) {
      any landmark in result.landmarks { pair.gives(landmark, ends) }
    }
  }

  claim every landmark in result.landmarks {
    any pair in @pairs { pair.gives(landmark, ends) }
  }

  Move {
    palette: @palette,
    figures: Both.by(side => @figures[ends.on(side)]),
    landmarks: @pairs.filter_map(pair => pair.serving(ends)),
    room,
  }
}
