// The rules that game.stet's claims refer to, in the order of a tide. They repeat the game's
// numbers on purpose, so that a slip in the code can't change them too.
part of game

spec fn length_left_on_rock(body: Body, plan: Plan) -> Int {
  Side.all.sum(side => {
    if plan.hunt is some(hunt) and hunt.arms.has(side) { 0 } else { body.arm(side).length }
  })
}

proof fn grip_is_length_left_on_rock(body: Body, plan: Plan) {
  claim body.grip(plan.prying()) == length_left_on_rock(body, plan)
}

// The starfish eats first, and then any yearling there.
pub spec fn bed_after_meals(before: Game, hunted: Place, caught: Catch?, place: Place) -> Int {
  eaten = if place == hunted and caught is some(meal) and meal.prey == :mussel {
    meal.count
  } else {
    0
  }

  left = before.pool.at(place).mussels - eaten
  if before.yearlings.placed.has(place) and left > 3 { left - 1 } else { left }
}

spec fn residents_after_meal(before: Pool, hunted: Place, caught: Catch?, place: Place) -> Int {
  eaten = if place == hunted and caught is some(meal) and meal.prey != :mussel {
    meal.count
  } else {
    0
  }

  before.at(place).residents - eaten
}

pub spec fn places_open_after_meals(before: Game, hunted: Place, caught: Catch?) -> Int {
  places.count(place => bed_after_meals(before, hunted, caught, place) < 6)
}

spec fn is_crowded_after_meals(before: Game, hunted: Place, caught: Catch?, place: Place) -> Bool {
  places.any(
    other => other.steps_to(place) == 1 and bed_after_meals(before, hunted, caught, other) >= 6
  )
}

// These are two of the remaining arms, or the only one, and no other is nearer to the gull.
spec fn are_nearest_arms(body: Body, gull: Side, held: [Side]) -> Bool {
  remaining = Side.all.count(side => body.arm(side).length > 0)
  held.size == min(remaining, 2) and (held.size < 2 or held[0] != held[1]) and every side in held {
    body.arm(side).length > 0 and every other: Side {
      held.has(other) or body.arm(other).length == 0 or side.distance(gull) <= other.distance(gull)
    }
  }
}

// Answering a gull may change only the body and the passing of time. That leaves the young, the
// hungry tides, the place and the pool, and any field that's added later.
spec fn leaves_the_rest_alone(before: Game, after: Game) -> Bool {
  Game { body, phase, year, tide, earlier_young, yearlings, weather, rng, .. } = after
  identical(after, Game {
    ..before,
    body,
    phase,
    year,
    tide,
    earlier_young,
    yearlings,
    weather,
    rng,
  })
}

// Nothing that the player did has any part in this weather, or in any that follows.
spec fn has_next_weather(before: Game, after: Game) -> Bool {
  identical((after.weather, after.rng), next_weather(before.rng, after.tide))
}

// The tide is over. The next has begun, unless the life has ended, for the first reason that fits.
spec fn has_ended_tide(before: Game, after: Game) -> Bool {
  phase: Phase = if after.body.size() == 0 {
    :over(:armless)
  } else if after.hungry_tides == 3 {
    :over(:starved)
  } else if before.tide == 36 and before.year == before.years {
    :over(:survived)
  } else {
    :planning
  }

  after.phase == phase
    and if phase is :planning {
      is_next_tide(before, after) and has_next_weather(before, after)
    } else {
      is_same_tide(before, after)
    }
}

spec fn is_same_tide(before: Game, after: Game) -> Bool {
  after.tide == before.tide and is_same_year(before, after)
}

spec fn is_same_year(before: Game, after: Game) -> Bool {
  after.year == before.year
    and after.earlier_young == before.earlier_young
    and after.yearlings == before.yearlings
}

// Tide 36 is followed by the first of a new year, whose only yearlings come of the year just ended.
spec fn is_next_tide(before: Game, after: Game) -> Bool {
  if before.tide == 36 {
    after.tide == 1
      and after.year == before.year + 1
      and after.earlier_young == after.young
      and after.yearlings.placed.is_empty()
      and after.yearlings.waiting == min((after.young - before.earlier_young) / 1_000, 15)
  } else {
    after.tide == before.tide + 1 and is_same_year(before, after)
  }
}
