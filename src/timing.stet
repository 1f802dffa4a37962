// How far along a frame is, and how many cells a piece has by then. Sizes are settled here, before
// any shape is, so that no blend can make a piece fade or swell.
import ./sides { Both, Side }

pub type FrameCount = Int where 2 <= it <= 65_535

// The first frame is step 0, and the last is step `steps`.
pub data Time { step: u16, steps: u16 } where step <= steps and steps > 0

// Counts the steps to the other side's figure, which is this side's weight in the frame.
pub fn Time.weight(self, side: Side) -> Int {
  if side is :from { @steps - @step } else { @step }
}

// Is 1 at this side's own figure, and 0 at the other.
pub fn Time.share(self, side: Side) -> F64 { F64(@weight(side)) / F64(@steps) }

pub fn Time.paired_size(self, sizes: Both<Size>) -> Int {
  sizes.from + ((sizes.to - sizes.from) * Int(@step)) / Int(@steps)
}

// A piece with no partner loses width and height evenly, so its area goes by the square.
pub fn Time.lone_size(self, size: Size, side: Side) -> Int {
  weight = @weight(side)
  whole = Int(@steps) * Int(@steps)
  (size * weight * weight + whole / 2) / whole
}

fn in_five_frames(size: fn(Time) -> Int) -> List<Int> {
  List.filled_by(5, step => size(Time { step: u16(step), steps: 4 }))
}

expect in_five_frames(time => time.paired_size(Both { from: 9, to: 1 })) == [9, 7, 5, 3, 1]
expect in_five_frames(time => time.lone_size(16, :from)) == [16, 9, 4, 1, 0]
expect in_five_frames(time => time.lone_size(2, :to)) == [0, 0, 1, 1, 2]
