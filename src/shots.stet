// A whole shot, ready to be written out.
import ./film { Film }
import ./grid { Grid }
import ./sheet { Key, Sheet }
import ./sides { Both }
import ./stage { Room }
import ./timing { FrameCount }

// The frames from one key to the next. It shares its first and last with its neighbors.
pub data Span { keys: Both<Key>, action: Action }

pub type Action = hold(Grid<u8>) | move(Film)

// Only `make` can build one, so its claims hold for whatever the command prints or saves.
pub type Shot {
  pub readonly typed: Sheet,
  pub readonly room: Room,
  pub readonly spans: List<Span>,
  pub readonly frames: List<Grid<u8>>,
}

// The count is only for a sheet that has no keys.
pub fn make(typed: Sheet, count: FrameCount) -> Shot {
  keys = typed.timed(count)
  room = typed.room_for(keys)
  spans = List.filled_by(keys.size - 1, at => {
    span_of(typed, Both { from: keys[at], to: keys[at + 1] }, room)
  })

  var frames: List<Grid<u8>> = [spans[0].frame(0)]
  for span in spans {
    for step in 1..span.size() { frames.push(span.frame(step)) }
  }

  Shot { typed, room, spans, frames }
}

fn span_of(typed: Sheet, keys: Both<Key>, room: Room) -> Span {
  scene = typed.scene(Both.by(side => keys.on(side).figure), room)
  if keys.from.figure == keys.to.figure {
    return Span { keys, action: :hold(stage.still(scene, :from)) }
  }

  count = keys.to.frame - keys.from.frame + 1
  Span { keys, action: :move(film.make(scene, count, keys.from.ease)) }
}

// Counts its frames, with both keys'.
fn Span.size(self) -> Int { @keys.to.frame - @keys.from.frame + 1 }

fn Span.frame(self, step: Size) -> read Grid<u8> {
  match @action {
    :hold(letters) => letters
    :move(melt) => melt.frames[step].letters
  }
}

// Returns the shot's number for one of the span's own frames, which count from 0.
pub fn Span.frame_number(self, step: Size) -> Int { @keys.from.frame + step }

pub fn Shot.name(self, key: Key) -> Str { @typed.figures[key.figure].name }
