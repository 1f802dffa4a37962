// A whole shot, ready to be written out.
import ./exposure { Exposure, Interval }
import ./film { Film }
import ./grid { Grid }
import ./scenes { FrameNumber, Key, Keys, Scene }
import ./sides { Both }
import ./stage { Room }
import ./timing { FrameCount }

// The frames from one key to the next. It shares its first and last with its neighbors.
pub data Span { keys: Both<Key>, action: Action }

pub type Action = hold(Grid<u8>) | move(Film)

// Only `make` can build one, so its claims hold for whatever the command prints or saves.
pub type Shot {
  pub readonly scene: Scene,
  pub readonly room: Room,
  pub readonly on: Interval,
  pub readonly spans: List<Span>,
  pub readonly frames: List<Grid<u8>>,
}
  claim every span in @spans { span.is_of(@scene, @room, @on) and span.is_in(@frames) }

// The count is only for a scene that has no keys.
pub fn make(scene: Scene, count: FrameCount, on: Interval = 1) -> Shot {
  claim identical(result.scene, scene) and result.on == on and result.follows(scene.timed(count))

  keys = scene.timed(count)
  room = scene.room_for(keys)
  spans = List.filled_by(keys.size - 1, at => {
    span_of(scene, Both { from: keys[at], to: keys[at + 1] }, room, on)
  })

  Shot { scene, room, on, frames: frames_of(spans, scene, room, on), spans }
}

// There's a span from each key to the next, on the stage that the keys call for.
pub spec fn Shot.follows(self, keys: [Key]) -> Bool {
  @scene.is_stage_of(@room, keys)
    and @spans.size == keys.size - 1
    and @frames.size == keys[keys.size - 1].frame
    and every at, span in @spans { span.keys.from == keys[at] and span.keys.to == keys[at + 1] }
}

// It's a hold of its keys' one figure, or a move between their two with the first key's ease.
spec fn Span.is_of(self, scene: Scene, room: Room, on: Interval) -> Bool {
  (from, to) = (@keys.from, @keys.to)
  from.frame < to.frame
    and from.figure < scene.figures.size
    and to.figure < scene.figures.size
    and match @action {
      :hold(letters) => from.figure == to.figure and shows_key(letters, scene, from, room)
      :move(melt) => from.figure != to.figure
        and identical(melt.move, scene.move(@figures(), room))
        and melt.ease == from.ease
        and melt.exposed == Exposure { on, earlier_frames: from.frame - 1 }
        and melt.frames.size == @size()
        and shows_key(melt.frames[0].letters, scene, from, room)
        and shows_key(melt.frames[@size() - 1].letters, scene, to, room)
        and every frame in melt.frames { stage.keeps_to_colors(frame.letters, melt.move) }
    }
}

// The frame is the key's figure, cell for cell, in its place on the stage.
spec fn shows_key(frame: Grid<u8>, scene: Scene, key: Key, room: Room) -> Bool {
  key.figure < scene.figures.size
    and room.is_size_of(frame)
    and stage.shows(frame, scene.figures[key.figure].letters)
}

// The shot's frames from its first key to its last are the span's own.
spec fn Span.is_in(self, frames: [Grid<u8>]) -> Bool {
  first = @keys.from.frame - 1
  @keys.to.frame <= frames.size and every index in first..@keys.to.frame {
    match @action {
      :hold(letters) => frames[index] == letters
      :move(melt) =>
        index - first < melt.frames.size and frames[index] == melt.frames[index - first].letters
    }
  }
}

fn span_of(scene: Scene, keys: Both<Key>, room: Room, on: Interval) -> Span {
  require keys.from.frame < keys.to.frame
  claim result.keys == keys and result.is_of(scene, room, on)

  move = scene.move(Both { from: keys.from.figure, to: keys.to.figure }, room)
  if keys.from.figure == keys.to.figure {
    return Span { keys, action: :hold(stage.key_frame(move, :from)) }
  }

  count = keys.to.frame - keys.from.frame + 1
  exposed = Exposure { on, earlier_frames: keys.from.frame - 1 }
  Span { keys, action: :move(film.make(move, count, keys.from.ease, exposed)) }
}

// Lays the spans end to end.
fn frames_of(spans: [Span], scene: Scene, room: Room, on: Interval) -> List<Grid<u8>> {
  proved require spans.size > 0 and spans[0].keys.from.frame == 1
  proved require every span in spans { span.is_of(scene, room, on) }
  proved require every at in 1..spans.size { spans[at].keys.from == spans[at - 1].keys.to }
  claim result.size == spans[spans.size - 1].keys.to.frame
  claim every span in spans { span.is_in(result) }

  var frames: List<Grid<u8>> = [spans[0].frame(0)]
  for done, span in spans {
    invariant frames.size == if done == 0 { 1 } else { spans[done - 1].keys.to.frame }
    invariant shows_key(
      frames[frames.size - 1],
      scene,
      if done == 0 { spans[0].keys.from } else { spans[done - 1].keys.to },
      room,
    )
    invariant every at in 0..done { spans[at].is_in(frames) }

    // The span starts with the frame that's already there.
    proof stage.stands_in_one_place(
      frames[frames.size - 1],
      span.frame(0),
      scene.figures[span.keys.from.figure].letters,
      room,
    )
    frames.append(List.filled_by(span.size() - 1, step => span.frame(step + 1)))
  }

  frames
}

fn Span.figures(self) -> Both<Size> { Both { from: @keys.from.figure, to: @keys.to.figure } }

// Counts its frames, with both keys'.
fn Span.size(self) -> Int { @keys.to.frame - @keys.from.frame + 1 }

fn Span.frame(self, step: Size) -> read Grid<u8> {
  match @action {
    :hold(letters) => letters
    :move(melt) => melt.frames[step].letters
  }
}

// Returns the shot's number for one of the span's own frames, which count from 0.
pub fn Span.frame_number(self, step: Size) -> Int { @keys.from.frame + step }

pub fn Shot.name(self, key: Key) -> Str { @scene.figures[key.figure].name }

// Every key's frame, and every frame of a hold, is its figure cell for cell.
pub proof fn keys_and_holds_are_their_figures(shot: Shot, span: Span, number: FrameNumber) {
  require any own in shot.spans { identical(own, span) }
  require span.keys.from.frame <= number <= span.keys.to.frame
  claim if number == span.keys.from.frame or span.keys.from.figure == span.keys.to.figure {
    shows_key(shot.frames[number - 1], shot.scene, span.keys.from, shot.room)
  }

  claim if number == span.keys.to.frame {
    shows_key(shot.frames[number - 1], shot.scene, span.keys.to, shot.room)
  }
}

// A move's frames have only its own two figures' colors.
pub proof fn moves_keep_to_their_colors(shot: Shot, span: Span, number: FrameNumber) {
  require any own in shot.spans { identical(own, span) }
  require span.keys.from.frame <= number <= span.keys.to.frame
  claim if span.keys.from.figure != span.keys.to.figure {
    stage.keeps_to_colors(shot.frames[number - 1], shot.scene.move(span.figures(), shot.room))
  }
}

// Both are shots of one scene with these keys, and the other is on ones.
spec fn Shot.is_reshoot_of(self, ones: Shot, keys: Keys) -> Bool {
  identical(@scene, ones.scene) and @follows(keys) and ones.follows(keys) and ones.on == 1
}

// Returns the frame whose drawing is up: the latest that has a key, or is among the frames 1,
// 1 + on, 1 + 2 * on and so on.
spec fn Span.latest_drawing(self, number: Int, on: Interval) -> Int {
  if number == @keys.to.frame { number } else { max(@keys.from.frame, 1 + (number - 1) / on * on) }
}

// Each drawing is just what its frame shows on ones, and it stays up until the next.
pub proof fn drawings_stay_up(shot: Shot, ones: Shot, keys: Keys, at: Size, number: FrameNumber) {
  require shot.is_reshoot_of(ones, keys), at < shot.spans.size
  require keys[at].frame <= number <= keys[at + 1].frame
  claim shot.frames[number - 1] == ones.frames[shot.spans[at].latest_drawing(number, shot.on) - 1]

  (span, plain) = (shot.spans[at], ones.spans[at])
  drawn = span.latest_drawing(number, shot.on)
  prove shot.room == ones.room
  prove span.is_of(shot.scene, shot.room, shot.on) and span.is_in(shot.frames)
  prove plain.is_of(ones.scene, ones.room, 1) and plain.is_in(ones.frames)
  if span.action is :move(melt) and plain.action is :move(other) {
    (step, other_step) = (number - span.keys.from.frame, drawn - span.keys.from.frame)
    prove melt.exposed.shown(step, melt.frames.size) == other_step
    film.timing_changes_no_drawing(melt, step, other, other_step)
  } else {
    // A hold has the same frame throughout.
    stage.stands_in_one_place(
      shot.frames[number - 1],
      ones.frames[drawn - 1],
      shot.scene.figures[span.keys.from.figure].letters,
      shot.room,
    )
  }
}

// No exposure changes a shot's length, invents a drawing or shows one early.
pub proof fn exposure_only_repeats(shot: Shot, ones: Shot, keys: Keys, number: FrameNumber) {
  require shot.is_reshoot_of(ones, keys)
  claim shot.frames.size == ones.frames.size
  claim if number <= shot.frames.size {
    any earlier in 0..number { shot.frames[number - 1] == ones.frames[earlier] }
  }

  if number <= shot.frames.size {
    at = keys[1..].find_where(key => key.frame >= number) else 0
    drawings_stay_up(shot, ones, keys, at, number)
  }
}
