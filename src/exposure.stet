// Which frames of a move get a new drawing, when a shot is on twos, threes and so on.
import ./timing { Ease, FrameCount, Time }

// The frames from one in-between to the next, so 2 is "on twos".
pub type Interval = Int where 1 <= it <= 12

// In-betweens are counted through the whole shot, so a move has to know how many frames of the shot
// come before its first.
pub data Exposure { on: Interval = 1, earlier_frames: Size = 0 }

// Returns the frame whose drawing is up on this one, counting the move's frames from 0. Its two
// keys are always drawn, wherever they fall.
pub fn Exposure.shown(self, step: Size, count: FrameCount) -> Size {
  require step < count
  claim result <= step
  claim (result == step) == (step == 0 or step == count - 1 or (@earlier_frames + step) % @on == 0)

  if step == count - 1 { return step }
  max(step - (@earlier_frames + step) % @on, 0)
}

// A frame that gets no drawing shows what the one before it did.
pub proof fn repeats_the_frame_before(exposed: Exposure, step: Size, count: FrameCount) {
  require step < count, exposed.shown(step, count) < step
  claim exposed.shown(step, count) == exposed.shown(step - 1, count)
}

// No drawing comes back once a later one is up.
pub proof fn keeps_order(exposed: Exposure, earlier: Size, later: Size, count: FrameCount) {
  require earlier <= later < count
  claim exposed.shown(earlier, count) <= exposed.shown(later, count)
}

// Returns how far the melt has gone in the drawing that's up on this frame.
pub fn Exposure.time(self, step: Size, count: FrameCount, ease: Ease) -> Time {
  require step < count

  timing.of_frame(@shown(step, count), count, ease)
}

// Returns the first frame that no longer shows the move's first key.
pub fn Exposure.second_drawing(self, count: FrameCount) -> Size {
  min(@on - @earlier_frames % @on, count - 1)
}

fn Exposure.all_shown(self, count: FrameCount) -> List<Size> {
  List.filled_by(count, step => @shown(step, count))
}

expect Exposure {}.all_shown(4) == [0, 1, 2, 3]
expect Exposure { on: 2 }.all_shown(6) == [0, 0, 2, 2, 4, 5]
expect Exposure { on: 3, earlier_frames: 4 }.all_shown(7) == [0, 0, 2, 2, 2, 5, 6]
expect Exposure { on: 12, earlier_frames: 1 }.all_shown(4) == [0, 0, 0, 3]

test "the second drawing is on the first frame that isn't a repeat of the key" {
  exposure = Exposure { on: each(1..=12), earlier_frames: each(0..14) }
  count = each(2, 3, 7, 14)
  expect exposure.all_shown(count).find_where(step => step > 0) == exposure.second_drawing(count)
}
