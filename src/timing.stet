// How far along a frame is, and how many cells a piece has by then. Sizes are settled here, before
// any shape is, so that no blend can make a piece fade or swell.
import ./sides { Both, Side }

pub type FrameCount = Int where 2 <= it <= 65_535

// How a move is spaced in time.
pub type Ease = steady | ease_in | ease_out | ease_in_out

// The melt has gone `step / steps` of the way.
pub data Time { step: u32, steps: u32 } where step <= steps and steps > 0

// Returns how far the melt has gone in one of a move's frames. The fraction is exact and in lowest
// terms, so frames that are equally far along can't be rounded differently.
pub fn of_frame(index: Size, count: FrameCount, ease: Ease = :steady) -> Time {
  require index < count
  claim result.step * (count - 1) * (count - 1)
    == exact_progress(index, count - 1, ease) * result.steps
  claim result.is_in_lowest_terms()
  claim (result.step == 0) == (index == 0) and (result.step == result.steps) == (index == count - 1)

  last = count - 1
  whole = last * last
  left = last - index
  gone = match ease {
    :steady => index * last
    :ease_in => index * index
    :ease_out => whole - left * left
    :ease_in_out => if index <= left { 2 * index * index } else { whole - 2 * left * left }
  }

  in_lowest_terms(gone, whole)
}

// The ease's curve at t = index / last, multiplied out, and times the square of `last`.
pub spec fn exact_progress(index: Int, last: Int, ease: Ease) -> Int {
  match ease {
    :steady => index * last
    :ease_in => index * index
    :ease_out => 2 * index * last - index * index
    :ease_in_out => if 2 * index < last {
      2 * index * index
    } else {
      4 * index * last - 2 * index * index - last * last
    }
  }
}

pub spec fn Time.is_in_lowest_terms(self) -> Bool {
  every factor: Int {
    if factor > 1 { @step % factor != 0 or @steps % factor != 0 }
  }
}

fn in_lowest_terms(gone: Int, whole: Int) -> Time {
  require 0 <= gone <= whole, 0 < whole <= 65_534 * 65_534
  claim result.step * whole == gone * result.steps
  claim result.is_in_lowest_terms()

  common = gone.gcd(whole)
  time = Time { step: u32(gone / common), steps: u32(whole / common) }

  // A factor that was left would make a common divisor that's greater than the greatest.
  prove every factor: Int {
    if factor > 1 and time.step % factor == 0 and time.steps % factor == 0 {
      gone % (factor * common) == 0 and whole % (factor * common) == 0
    }
  }

  time
}

pub spec fn Time.is_as_far_as(self, other: Time) -> Bool {
  @step * other.steps == other.step * @steps
}

// There's only one way to write a fraction in lowest terms.
pub proof fn equally_far_is_equal(one: Time, other: Time) {
  require one.is_in_lowest_terms(), other.is_in_lowest_terms(), one.is_as_far_as(other)
  claim one == other

  has_fewest_steps(one, other.step, other.steps)
  has_fewest_steps(other, one.step, one.steps)
}

// If the fraction could be written with fewer steps, Euclid's algorithm would find a common factor.
proof fn has_fewest_steps(time: Time, step: Int, steps: Int) {
  require time.is_in_lowest_terms(), steps > 0, time.step * steps == step * time.steps
  claim time.steps <= steps
  decreases steps

  if steps < time.steps {
    times = time.steps / steps
    rest = time.steps % steps
    if rest > 0 {
      has_fewest_steps(time, time.step - times * step, rest)
    } else {
      prove time.steps == steps * times and time.step == step * times
      prove times > 1 and time.step % times == 0 and time.steps % times == 0
    }
  }
}

// No ease turns back.
pub proof fn never_turns_back(earlier: Size, later: Size, count: FrameCount, ease: Ease) {
  require earlier <= later < count
  claim of_frame(earlier, count, ease).is_not_past(of_frame(later, count, ease))

  last = count - 1
  prove exact_progress(earlier, last, ease) <= exact_progress(later, last, ease) by { cases ease }
}

pub spec fn Time.is_not_past(self, other: Time) -> Bool {
  @step * other.steps <= other.step * @steps
}

// Counts the steps to the other side's figure, which is this side's weight in the frame.
pub fn Time.weight(self, side: Side) -> Int {
  if side is :from { @steps - @step } else { @step }
}

// Is 1 at this side's own figure, and 0 at the other.
pub fn Time.share(self, side: Side) -> F64 { F64(@weight(side)) / F64(@steps) }

// These two are the sizes below in exact arithmetic, for claims about whole frames.
pub spec fn Time.exact_paired_size(self, from: Int, to: Int) -> Int {
  from + ((to - from) * @step) / @steps
}

pub spec fn Time.exact_lone_size(self, size: Size, side: Side) -> Int {
  // It's whole in its own figure's frame, and gone in the other's.
  claim if @step == 0 {
    result == if side is :from { size } else { 0 }
  }

  claim if @step == @steps {
    result == if side is :to { size } else { 0 }
  }

  steps_left = if side is :from { @steps - @step } else { @step }
  (size * steps_left * steps_left + @steps * @steps / 2) / (@steps * @steps)
}

pub fn Time.paired_size(self, sizes: Both<Size>) -> Int {
  claim result == @exact_paired_size(sizes.from, sizes.to)

  // A piece with a partner can't fade away, or swell beyond both its ends.
  claim min(sizes.from, sizes.to) <= result <= max(sizes.from, sizes.to)
  claim if @step == 0 { result == sizes.from }
  claim if @step == @steps { result == sizes.to }

  sizes.from + ((sizes.to - sizes.from) * Int(@step)) / Int(@steps)
}

// A piece with no partner loses width and height evenly, so its area goes by the square.
pub fn Time.lone_size(self, size: Size, side: Side) -> Int {
  claim result == @exact_lone_size(size, side)

  weight = i128(@weight(side))
  whole = i128(@steps) * i128(@steps)
  Int((i128(size) * weight * weight + whole / 2) / whole)
}

// A piece that's shrinking away never grows, and one that's growing in never shrinks.
pub proof fn lone_pieces_change_one_way(size: Size, earlier: Time, later: Time) {
  require earlier.is_not_past(later)
  claim later.exact_lone_size(size, :from) <= earlier.exact_lone_size(size, :from)
  claim later.exact_lone_size(size, :to) >= earlier.exact_lone_size(size, :to)

  squares_keep_order(size, later.weight(:from), later.steps, earlier.weight(:from), earlier.steps)
  squares_keep_order(size, earlier.weight(:to), earlier.steps, later.weight(:to), later.steps)
}

// Rounding keeps the order of the squares of two fractions, a / b and c / d.
proof fn squares_keep_order(size: Int, a: Int, b: Int, c: Int, d: Int) {
  require size >= 0, a >= 0, b > 0, c >= 0, d > 0, a * d <= c * b
  claim (size * a * a + b * b / 2) / (b * b) <= (size * c * c + d * d / 2) / (d * d)

  rounding_keeps_order(size * a * a, b * b, size * c * c, d * d)
}

proof fn rounding_keeps_order(a: Int, b: Int, c: Int, d: Int) {
  require a >= 0, b > 0, c >= 0, d > 0, a * d <= c * b
  claim (a + b / 2) / b <= (c + d / 2) / d

  rounded = (a + b / 2) / b
  prove (2 * rounded - 1) * d <= 2 * c
}

fn in_five_frames(size: fn(Time) -> Int) -> List<Int> {
  List.filled_by(5, step => size(Time { step: u32(step), steps: 4 }))
}

expect in_five_frames(time => time.paired_size(Both { from: 9, to: 1 })) == [9, 7, 5, 3, 1]
expect in_five_frames(time => time.lone_size(16, :from)) == [16, 9, 4, 1, 0]
expect in_five_frames(time => time.lone_size(2, :to)) == [0, 0, 1, 1, 2]

table sixteenths(ease: Ease) -> [Int; 5] {
  :steady      => [0, 4, 8, 12, 16]
  :ease_in     => [0, 1, 4, 9, 16]
  :ease_out    => [0, 7, 12, 15, 16]
  :ease_in_out => [0, 2, 8, 14, 16]
}

test "an eased frame has the very time of a steady one that's as far along" {
  (ease, index) = (each(Ease.all), each(0..5))
  expect of_frame(index, 5, ease) == of_frame(sixteenths(ease)[index], 17)
}

test "the longest move's sizes don't overflow" {
  time = of_frame(1, 65_535, :ease_in)
  expect time == Time { step: 1, steps: 65_534 * 65_534 }
  expect time.lone_size(1_000_000, :from) == 1_000_000 and time.lone_size(1_000_000, :to) == 0
  expect of_frame(65_533, 65_535, :ease_out).paired_size(Both { from: 1, to: 1_000_001 })
    == 1_000_000
}
