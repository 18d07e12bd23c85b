import ./place { places }

const a2 = Place { side: :a, height: :shelf }
const b2 = Place { side: :b, height: :shelf }

test "each full thousand young gives a yearling, up to fifteen" {
  expect [0, 999, 1_000, 1_999, 4_806, 15_999, 16_000].map(young => Yearlings.new(young).waiting)
    == [0, 0, 1, 1, 4, 15, 15]
}

test "a yearling needs a place of its own" {
  var yearlings = Yearlings.new(3_000)
  expect yearlings.obstacle(places[..4]) == :too_few(3)
  expect yearlings.obstacle([a2, b2, a2]) == :named_twice(a2)
  yearlings.settle([a2])
  expect yearlings.obstacle([b2, a2]) == :taken(a2) and yearlings.obstacle([b2]) is none
  expect yearlings.waiting == 2 and yearlings.placed == [a2]
}

test "fifteen yearlings can fill the pool" {
  var yearlings = Yearlings.new(15_000)
  yearlings.settle(places)
  expect yearlings.waiting == 0 and yearlings.count() == 15
}
