// Most things in a morph come in twos: one in the first figure, and one in the last.

pub type Side = from | to

pub fn Side.other(self) -> Side {
  if self is :from { :to } else { :from }
}

pub data Both<T> { from: T, to: T }

pub fn Both.by<T>(value: fn(Side) -> T) -> Both<T> { Both { from: value(:from), to: value(:to) } }

pub fn Both.on(self, side: Side) -> read T {
  if side is :from { @from } else { @to }
}

pub fn Both.swapped<T: Copy>(self) -> Both<T> { Both { from: @to, to: @from } }

expect Both.by(side => side.other().name).on(:from) == "to"
