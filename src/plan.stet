// What the player means to do in one tide, and the reasons that a plan can't be carried out.
import ./body { Body, Budget }
import ./place { Place, Prey }
import ./side { Side }

pub const resting_cost = 2    // The food that a tide takes, before any crawling.
pub const bruising_cost = 3   // The extra food that it takes to recover from being torn off.
pub const striding_size = 22  // A body whose arms add up to this much can crawl two steps.

pub data Hunt { prey: Prey, arms: List<Side> }
pub type Spawning = up_to(Size) | all

pub data Plan {
  destination: Place? = none,
  hunt: Hunt? = none,
  regrow: List<Side> = [],
  spawn: Spawning = :up_to(0),
}

pub fn Plan.prying(self) -> List<Side> {
  if @hunt is some(hunt) { hunt.arms } else { [] }
}

pub fn Plan.place_from(self, start: Place) -> Place { @destination else start }

// Returns what the plan asks of this much food, which counts both the stores and the meal.
pub fn Plan.budget(self, start: Place, food: Size, holds: Bool) -> Budget {
  Budget {
    living: resting_cost
      + start.steps_to(@place_from(start))
      + if holds { 0 } else { bruising_cost },
    regrow: @regrow,
    spawn: if @spawn is :up_to(amount) { amount } else { food },
  }
}

pub fn crawling_range(body: Body) -> Int {
  if body.size() >= striding_size { 2 } else { 1 }
}

pub type Flaw =
  | too_far(place: Place, range: Int)
  | missing_arm(Side)
  | wrong_height(prey: Prey, place: Place)
  | too_weak(prey: Prey, pull: Int)
  | fully_grown(Side)

// Finds what's wrong with a plan. It isn't given the pool or the weather, so that a refusal can't
// give away what the starfish doesn't sense.
pub fn Plan.flaw(self, body: Body, start: Place) -> Flaw? {
  claim (result is none) == @is_possible(body, start)

  place = @place_from(start)
  range = crawling_range(body)
  if start.steps_to(place) > range { return :too_far(place, range) }

  if @hunt is some(hunt) {
    if hunt.arms.first_where(side => body.arm(side).length == 0) is some(side) {
      return :missing_arm(side)
    }

    if not place.height.is_home_to(hunt.prey) { return :wrong_height(hunt.prey, place) }
    pull = body.pull(hunt.arms)
    if pull < hunt.prey.pull { return :too_weak(hunt.prey, pull) }
  }

  side = try @regrow.first_where(side => not body.arm(side).can_grow())
  :fully_grown(side)
}

// The place is within reach, the arms are there and can open prey that lives there, and only arms
// that are short of their limits are to regrow.
pub spec fn Plan.is_possible(self, body: Body, start: Place) -> Bool {
  place = @destination else start
  can_hunt = if @hunt is some(hunt) {
    place.height.is_home_to(hunt.prey)
      and body.pull(hunt.arms) >= hunt.prey.pull
      and every side in hunt.arms { body.arm(side).length > 0 }
  } else {
    true
  }

  start.steps_to(place) <= (if body.size() >= 22 { 2 } else { 1 })
    and can_hunt
    and every side in @regrow { body.arm(side).length < body.arm(side).limit }
}
