// All that a scene file says, like an animator's exposure sheet.
import ./scene { Figure, Landmark, Palette, Scene }
import ./sides { Both }
import ./stage { Room }
import ./timing { Ease, FrameCount }

pub type FrameNumber = Int where 1 <= it <= 65_535

// Puts the figure with this index on a frame. The ease shapes the move that leaves it.
pub data Key { frame: FrameNumber, figure: Size, ease: Ease = :steady }

pub type Keys = List<Key>
  where it.size >= 2
    and it[0].frame == 1
    and every at in 1..it.size { it[at - 1].frame < it[at].frame }

// A landmark, and the indexes of the figures that its two cells are in.
pub data Pair { figures: Both<Size>, landmark: Landmark }

// Returns the landmark as a move meets it, or none if the move isn't between the pair's figures.
pub fn Pair.serving(self, move: Both<Size>) -> Landmark? {
  if @figures == move { return @landmark }
  if @figures.swapped() != move { return none }
  Landmark { ..@landmark, cells: @landmark.cells.swapped() }
}

// Without keys, there are just two figures.
pub data Sheet { palette: Palette, figures: List<Figure>, pairs: List<Pair>, keys: Keys? = none }

// Returns the keys that were typed, or else two that go from figure to figure in `count` frames.
pub fn Sheet.timed(self, count: FrameCount) -> Keys {
  @keys else [Key { frame: 1, figure: 0 }, Key { frame: count, figure: 1 }]
}

// Returns the figures at the two ends of each move.
pub fn Sheet.moves(self) -> Set<Both<Size>> {
  keys = @timed(2)
  ends =
    List.filled_by(keys.size - 1, at => Both { from: keys[at].figure, to: keys[at + 1].figure })
  Set.of(ends.filter(move => move.from != move.to))
}

pub fn Sheet.room_for(self, keys: [Key]) -> Room {
  stage.room_for(keys.map(key => @figures[key.figure]))
}

// Returns what a move from one figure to another melts.
pub fn Sheet.scene(self, move: Both<Size>, room: Room) -> Scene {
  Scene {
    palette: @palette,
    figures: Both.by(side => @figures[move.on(side)]),
    landmarks: @pairs.filter_map(pair => pair.serving(move)),
    room,
  }
}
