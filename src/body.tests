test "an arm that pries doesn't grip" {
  body = Body.new(4)
  expect body.grip([]) == 25 and body.pull([]) == 0
  expect body.grip([:a, :c]) == 15 and body.pull([:a, :c]) == 10
  expect body.grip(Side.all) == 0
}

test "an arm that's named twice pulls once" { expect Body.new(4).pull([:b, :b]) == 5 }

test "a shed arm takes its food, its grip and its eye, and leaves a scar" {
  var body = Body.new(4)
  expect body.shed(:c) == 4
  expect body.stored() == 16 and body.capacity() == 40 and body.grip([]) == 20
  expect not body.arm(:c).has_eye() and body.arm(:c).scars() == 1
  expect body.arm(:d) == Arm { length: 5, limit: 5, food: 4 }
}

fn Body.foods(self) -> List<Int> { @arms.map(arm => Int(arm.food)) }
fn Body.lengths(self) -> List<Int> { @arms.map(arm => Int(arm.length)) }

test "a meal fills the arms that pried it first, and what doesn't fit is wasted" {
  var body = Body.new(4)
  _ = body.digest(10, [:d, :c], Budget { living: 2 })
  expect body.foods() == [4, 4, 10, 6, 4]
  expect body.digest(30, [:d], Budget { living: 2 }).wasted == 6
  expect body.foods() == [10, 10, 10, 10, 10]
}

test "living draws on the fullest arms, and a shed arm takes just its own food" {
  var body = Body.new(2)
  _ = body.digest(7, [:b], Budget { living: 0 })
  _ = body.digest(0, [], Budget { living: 2 })
  expect body.foods() == [2, 7, 2, 2, 2]
  expect body.shed(:b) == 7
  expect body.foods() == [2, 0, 2, 2, 2]
}

test "an arm regrows one length a tide, and stops at its scar" {
  var body = Body.new(10)
  _ = body.shed(:a)
  for length in [1, 2, 3, 4, 4] {
    _ = body.digest(0, [], Budget { living: 0, regrow: [:a, :a] })
    expect body.arm(:a).length == length
    expect body.arm(:a).has_eye() == (length >= 3)
  }

  expect body.stored() == 40 - 4 * 3
}

test "regrowth is paid before spawning, and isn't given on credit" {
  var body = Body.new(0)
  _ = body.shed(:a)
  _ = body.shed(:b)
  expect body.digest(7, [], Budget { living: 2, regrow: [:a, :b], spawn: 9 })
    == Digestion { lived: 2, went_hungry: false, grown: [:a], spawned: 2, wasted: 0 }

  expect body.lengths() == [1, 0, 5, 5, 5] and body.stored() == 0
}

test "hunger withers the longest arm, which can grow back in full" {
  var body = Body.new(0)
  _ = body.shed(:a)
  expect body.digest(1, [], Budget { living: 2, regrow: [:a], spawn: 1 })
    == Digestion { lived: 1, went_hungry: true, grown: [], spawned: 0, wasted: 0 }

  expect body.lengths() == [0, 4, 5, 5, 5] and body.arm(:b).limit == 5
}

test "an arm that's shed five times never comes back" {
  var body = Body.new(0)
  for _ in 0..5 {
    _ = body.shed(:e)
    _ = body.digest(3, [], Budget { living: 0, regrow: [:e] })
  }

  expect body.arm(:e) == Arm { length: 0, limit: 0, food: 0 }
}
