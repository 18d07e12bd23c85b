// The starfish's body: five arms, each with its own length, eye and store of food.
import ./side { Side, side_count }

pub const full_length = 5
pub const eye_length = 3  // An arm has an eye at its tip once it's this long.
pub const food_per_length = 2

pub type Length = Int where 0 <= it <= full_length
pub type Store = Int where 0 <= it <= full_length * food_per_length

pub type Arm {
  pub readonly length: Length,
  pub readonly limit: Length,  // The most that it can regrow to. Each scar takes one off.
  pub readonly food: Store,
}
  claim @length <= @limit and @food <= @length * food_per_length

pub fn Arm.capacity(self) -> Store { @length * food_per_length }
pub fn Arm.has_eye(self) -> Bool { @length >= eye_length }
pub fn Arm.scars(self) -> Length { full_length - @limit }

pub type Body { pub readonly arms: [Arm; side_count] }

// Makes a whole body that has just eaten this much for each arm.
pub fn Body.new(share: Store) -> Body {
  Body { arms: [Arm { length: full_length, limit: full_length, food: share }; side_count] }
}

pub fn Body.arm(self, side: Side) -> Arm { @arms[Int(side)] }
pub fn Body.stored(self) -> Int { @arms.sum(arm => arm.food) }
pub fn Body.capacity(self) -> Int { @arms.sum(arm => arm.capacity()) }
pub fn Body.size(self) -> Int { @arms.sum(arm => arm.length) }

// Returns how hard these arms can pull on a shell.
pub fn Body.pull(self, prying: [Side]) -> Int {
  Side.all.sum(side => if prying.has(side) { @arm(side).length } else { 0 })
}

// Returns how hard the other arms can hold the rock meanwhile.
pub fn Body.grip(self, prying: [Side]) -> Int {
  // Every arm either pries or grips, and none does both.
  claim result + @pull(prying) == @size()

  Side.all.sum(side => if prying.has(side) { 0 } else { @arm(side).length })
}

// Gives up an arm, and returns the food that went with it.
pub fn Body.shed(edit self, side: Side) -> Store {
  require @arm(side).length > 0

  claim result == (old self).arm(side).food and @stored() == (old self).stored() - result
  claim @arm(side).length == 0 and @arm(side).limit == (old self).arm(side).limit - 1
  claim every other: Side { other == side or @arm(other) == (old self).arm(other) }

  arm = @arm(side)
  @arms[Int(side)] = Arm { length: 0, limit: arm.limit - 1, food: 0 }
  arm.food
}
