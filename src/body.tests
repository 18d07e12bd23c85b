test "an arm that pries doesn't grip" {
  body = Body.new(4)
  expect body.grip([]) == 25 and body.pull([]) == 0
  expect body.grip([:a, :c]) == 15 and body.pull([:a, :c]) == 10
  expect body.grip(Side.all) == 0
}

test "an arm that's named twice pulls once" { expect Body.new(4).pull([:b, :b]) == 5 }

test "a shed arm takes its food, its grip and its eye, and leaves a scar" {
  var body = Body.new(4)
  expect body.shed(:c) == 4
  expect body.stored() == 16 and body.capacity() == 40 and body.grip([]) == 20
  expect not body.arm(:c).has_eye() and body.arm(:c).scars() == 1
  expect body.arm(:d) == Arm { length: 5, limit: 5, food: 4 }
}
