// The starfish's body: five arms, each with its own length, eye and store of food.
import bytes { Bytes }
import ./side { Side, side_count }

pub const full_length = 5
pub const eye_length = 3  // An arm has an eye at its tip once it's this long.
pub const food_per_length = 2
pub const regrowth_cost = 3  // The food that one length of new arm takes.

pub type Length = Int where 0 <= it <= full_length
pub type Store = Int where 0 <= it <= full_length * food_per_length

pub type Arm {
  pub readonly length: Length,
  pub readonly limit: Length,  // The most that it can regrow to. Each scar takes one off.
  pub readonly food: Store,
}
  claim @length <= @limit and @food <= @length * food_per_length

pub Arm is Bytes

pub fn Arm.capacity(self) -> Store { @length * food_per_length }
pub fn Arm.has_eye(self) -> Bool { @length >= eye_length }
pub fn Arm.can_grow(self) -> Bool { @length < @limit }
pub fn Arm.scars(self) -> Length { full_length - @limit }

type Arms = [Arm; side_count]

// Where all the food of a life has gone.
pub data Ledger {
  eaten: Int,
  lived: Int = 0,
  regrown: Int = 0,
  spawned: Int = 0,
  shed: Int = 0,
  wasted: Int = 0,
}

pub type Body {
  pub readonly arms: Arms,
  pub readonly ledger: Ledger,
  pub readonly length_lost: Int = 0,
}
  // All that was eaten is either still in an arm, or went to exactly one use.
  claim @ledger.eaten
    == @arms.sum(arm => arm.food)
      + @ledger.lived
      + @ledger.regrown
      + @ledger.spawned
      + @ledger.shed
      + @ledger.wasted

  // Every length that has come back was paid for.
  claim @ledger.regrown
    == regrowth_cost * (@arms.sum(arm => arm.length) + @length_lost - side_count * full_length)

pub Body is Bytes

// Makes a whole body that has just eaten this much for each arm.
pub fn Body.new(share: Store) -> Body {
  Body {
    arms: [Arm { length: full_length, limit: full_length, food: share }; side_count],
    ledger: Ledger { eaten: share * side_count },
  }
}

pub fn Body.arm(self, side: Side) -> Arm { @arms[Int(side)] }
pub fn Body.stored(self) -> Int { @arms.sum(arm => arm.food) }
pub fn Body.capacity(self) -> Int { @arms.sum(arm => arm.capacity()) }
pub fn Body.size(self) -> Int { @arms.sum(arm => arm.length) }

// Returns how hard these arms can pull on a shell.
pub fn Body.pull(self, prying: [Side]) -> Int {
  Side.all.sum(side => if prying.has(side) { @arm(side).length } else { 0 })
}

// Returns how hard the other arms can hold the rock meanwhile.
pub fn Body.grip(self, prying: [Side]) -> Int {
  // Every arm either pries or grips, and none does both.
  claim result + @pull(prying) == @size()

  Side.all.sum(side => if prying.has(side) { 0 } else { @arm(side).length })
}

// Gives up an arm, and returns the food that went with it.
pub fn Body.shed(edit self, side: Side) -> Store {
  require @arm(side).length > 0

  claim result == (old self).arm(side).food and @stored() == (old self).stored() - result
  claim @arm(side).length == 0 and @arm(side).limit == (old self).arm(side).limit - 1
  claim every other: Side { other == side or @arm(other) == (old self).arm(other) }
  claim records_shedding(old @ledger, @ledger, result)

  arm = @arm(side)
  @arms[Int(side)] = Arm { length: 0, limit: arm.limit - 1, food: 0 }
  @ledger.shed += arm.food
  @length_lost += arm.length
  arm.food
}

// The ledger has this much more lost to gulls, and is otherwise the same.
pub spec fn records_shedding(before: Ledger, after: Ledger, food: Int) -> Bool {
  after.shed == before.shed + food and after == Ledger { ..before, shed: after.shed }
}

// What's asked of the food in one tide, in the order that it's paid.
pub data Budget { living: Size, regrow: List<Side> = [], spawn: Size = 0 }

// What became of the food in one tide.
pub data Digestion { lived: Int, went_hungry: Bool, grown: List<Side>, spawned: Int, wasted: Int }

// Divides a meal and the stored food between living, regrowth and spawning, as far as they go. The
// rest is stored, first in the arms that pried the meal open. Going hungry withers the longest arm.
pub fn Body.digest(edit self, meal: Size, prying: [Side], budget: Budget) -> Digestion {
  claim records_tide(old @ledger, @ledger, meal, result)
  claim (old self).stored() + meal
    == @stored() + result.lived + regrowth_cost * result.grown.size + result.spawned + result.wasted

  claim 0 <= result.lived <= budget.living and 0 <= result.spawned <= budget.spawn
  claim @stored() <= @capacity()
  claim result.wasted == 0 or (result.wasted > 0 and @stored() == @capacity())
  claim result.went_hungry == ((old self).stored() + meal < budget.living)
  claim @size() <= (old self).size() + result.grown.size
  claim result.went_hungry or @size() == (old self).size() + result.grown.size
  claim every side: Side {
    @arm(side).limit == (old self).arm(side).limit
      and @arm(side).length
        <= (old self).arm(side).length + if budget.regrow.has(side) { 1 } else { 0 }
  }

  // Each use gets all that it asks for, out of what the ones before it left.
  claim result.lived == min(budget.living, (old self).stored() + meal)
  claim every side: Side {
    result.grown.has(side)
      == is_due_to_grow(old @arms, budget.regrow, (old self).stored() + meal - result.lived, side)
  }

  claim result.spawned == budget.spawn or @stored() == 0

  // The arms that it names are the ones that grew.
  claim result.went_hungry or every side: Side {
    @arm(side).length == (old self).arm(side).length + if result.grown.has(side) { 1 } else { 0 }
  }

  // Hunger takes one length, from an arm that's as long as any.
  claim if result.went_hungry {
    @size() == max((old self).size() - 1, 0)
      and every side: Side { @arm(side).length <= (old self).arm(side).length }
  }

  claim every side: Side {
    if @arm(side).length < (old self).arm(side).length {
      every arm in old @arms { arm.length <= (old self).arm(side).length }
    }
  }

  // Which arm holds the food matters, since that's what a gull takes with it.
  claim if @stored() >= (old self).stored() {
    is_filled_in_order(old @arms, @arms, prying)
  } else {
    is_drawn_from_fullest(old @arms, @arms)
  }

  stored = @stored()
  lived = min(budget.living, stored + meal)
  grown = regrow(edit @arms, budget.regrow, stored + meal - lived)
  spare = stored + meal - lived - regrowth_cost * grown.size
  spawned = min(budget.spawn, spare)
  kept = spare - spawned

  var wasted = 0
  if kept < stored {
    draw(edit @arms, stored - kept)
  } else {
    wasted = store(edit @arms, prying, kept - stored)
  }

  went_hungry = lived < budget.living
  if went_hungry { @length_lost += wither(edit @arms) }
  @ledger.eaten += meal
  @ledger.lived += lived
  @ledger.regrown += regrowth_cost * grown.size
  @ledger.spawned += spawned
  @ledger.wasted += wasted
  Digestion { lived, went_hungry, grown, spawned, wasted }
}

// The ledger has gained exactly this meal and these uses.
pub spec fn records_tide(before: Ledger, after: Ledger, meal: Int, uses: Digestion) -> Bool {
  after.eaten == before.eaten + meal
    and after.lived == before.lived + uses.lived
    and after.regrown == before.regrown + 3 * uses.grown.size
    and after.spawned == before.spawned + uses.spawned
    and after.wasted == before.wasted + uses.wasted
    and after.shed == before.shed
}

// The arm was chosen and has room to grow, and the food covers it and every such arm before it.
pub spec fn is_due_to_grow(arms: Arms, chosen: [Side], food: Int, side: Side) -> Bool {
  position = Side.all.count(other => Int(other) <= Int(side) and asks_to_grow(arms, chosen, other))
  asks_to_grow(arms, chosen, side) and 3 * position <= food
}

spec fn asks_to_grow(arms: Arms, chosen: [Side], side: Side) -> Bool {
  chosen.has(side) and arms[Int(side)].length < arms[Int(side)].limit
}

// Adds one length to each chosen arm that the food can pay for, and returns those arms.
fn regrow(edit arms: Arms, chosen: [Side], food: Size) -> List<Side> {
  claim regrowth_cost * result.size <= food
  claim total_length(arms) == total_length(old arms) + result.size
  claim every i in 0..side_count {
    arms[i].food == (old arms)[i].food
      and arms[i].limit == (old arms)[i].limit
      and arms[i].length == (old arms)[i].length + if result.has(Side.all[i]) { 1 } else { 0 }
  }

  claim every side: Side {
    result.has(side) == is_due_to_grow(old arms, chosen, food, side)
  }

  var grown = List<Side>()
  for side in Side.all {
    arm = arms[Int(side)]
    if chosen.has(side) and arm.can_grow() and regrowth_cost * (grown.size + 1) <= food {
      arms[Int(side)] = Arm { ..arm, length: arm.length + 1 }
      grown.push(side)
    }
  }

  grown
}

// Fills the prying arms and then the others, and returns the food that didn't fit.
fn store(edit arms: Arms, prying: [Side], food: Size) -> Size {
  claim is_same_shape(arms, old arms) and total_food(arms) + result == total_food(old arms) + food
  claim result == 0 or every i in 0..side_count { arms[i].food == arms[i].capacity() }
  claim is_filled_in_order(old arms, arms, prying)

  fill(edit arms, Side.all, fill(edit arms, prying, food))
}

// Fills these arms in turn, and returns the food that didn't fit.
fn fill(edit arms: Arms, chosen: [Side], food: Size) -> Size {
  claim is_same_shape(arms, old arms) and total_food(arms) + result == total_food(old arms) + food
  claim every i in 0..side_count {
    arms[i].food == (old arms)[i].food
      or (arms[i].food > (old arms)[i].food and chosen.has(Side.all[i]))
  }

  claim result == 0 or every i in 0..side_count {
    not chosen.has(Side.all[i]) or arms[i].food == arms[i].capacity()
  }

  var left = food
  for side in Side.all {
    if not chosen.has(side) { continue }
    arm = arms[Int(side)]
    added = min(left, arm.capacity() - arm.food)
    arms[Int(side)] = Arm { ..arm, food: arm.food + added }
    left -= added
  }

  left
}

// Takes food a little at a time from whichever arm is fullest.
fn draw(edit arms: Arms, food: Size) {
  proved require food <= total_food(arms)
  claim is_same_shape(arms, old arms) and total_food(arms) == total_food(old arms) - food
  claim is_drawn_from_fullest(old arms, arms)

  for drawn in 0..food {
    invariant is_same_shape(arms, old arms) and total_food(arms) == total_food(old arms) - drawn

    fullest = arms.find_max_by(arm => arm.food) else panic("a body has five arms")
    arms[fullest] = Arm { ..arms[fullest], food: arms[fullest].food - 1 }
  }
}

// Shortens the longest arm of an empty body, if it has any arms left, and returns the length lost.
fn wither(edit arms: Arms) -> Int {
  proved require every arm in arms { arm.food == 0 }

  longest = arms.find_max_by(arm => arm.length) else panic("a body has five arms")
  if arms[longest].length == 0 { return 0 }
  arms[longest] = Arm { ..arms[longest], length: arms[longest].length - 1 }
  1
}

spec fn total_food(arms: Arms) -> Int { arms.sum(arm => arm.food) }
spec fn total_length(arms: Arms) -> Int { arms.sum(arm => arm.length) }

spec fn is_same_shape(arms: Arms, others: Arms) -> Bool {
  every i in 0..side_count {
    arms[i].length == others[i].length and arms[i].limit == others[i].limit
  }
}

// No arm has lost food, and one that didn't pry has gained some only if those that did are full.
pub spec fn is_filled_in_order(before: Arms, after: Arms, prying: [Side]) -> Bool {
  are_prying_arms_full = every i in 0..side_count {
    if prying.has(Side.all[i]) { after[i].food == after[i].capacity() }
  }

  every i in 0..side_count {
    after[i].food == before[i].food
      or (after[i].food > before[i].food and (prying.has(Side.all[i]) or are_prying_arms_full))
  }
}

// No arm has gained food, and one that has lost some is now at most one short of the fullest.
pub spec fn is_drawn_from_fullest(before: Arms, after: Arms) -> Bool {
  every i in 0..side_count {
    after[i].food == before[i].food
      or (after[i].food < before[i].food and every arm in after { arm.food <= after[i].food + 1 })
  }
}
