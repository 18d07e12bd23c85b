// The five sides of the pool. A starfish has no front and never turns round, so each of its arms
// always faces the same side, and goes by the same letter.

pub type Side = a | b | c | d | e

pub const side_count = 5

// Counts the steps between two sides, going the shorter way round the pool.
pub fn Side.distance(self, other: Side) -> Int {
  claim 0 <= result <= 2
  claim (result == 0) == (self == other)

  apart = (Int(self) - Int(other)).abs()
  min(apart, side_count - apart)
}

test "the sides form a ring" {
  expect Side.all.map(side => Side.a.distance(side)) == [0, 1, 2, 2, 1]
  expect Side.all.map(side => Side.d.distance(side)) == [2, 2, 1, 0, 1]
}
