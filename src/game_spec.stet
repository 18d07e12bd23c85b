// The rules that game.stet's claims refer to, in the order of a tide. They repeat the game's
// numbers on purpose, so that a slip in the code can't change them too.
part of game

spec fn length_left_on_rock(body: Body, plan: Plan) -> Int {
  Side.all.sum(side => {
    if plan.hunt is some(hunt) and hunt.arms.has(side) { 0 } else { body.arm(side).length }
  })
}

proof fn grip_is_length_left_on_rock(body: Body, plan: Plan) {
  claim body.grip(plan.prying()) == length_left_on_rock(body, plan)
}

// A hunt opens the prey that was asked for, until there's none left or the pull runs out. It gets
// no food only if there was none of that prey.
spec fn has_caught_what_it_could(before: Game, plan: Plan, report: Report) -> Bool {
  (some(hunt), some(caught)) = (plan.hunt, report.caught) else return true
  present = before.pool.at(report.place).count(hunt.prey)
  pull = before.body.size() - report.grip
  caught.prey == hunt.prey
    and caught.food == caught.count * food_in(hunt.prey, report.place.height)
    and caught.count <= present
    and caught.count * hunt.prey.pull <= pull
    and (caught.count == present or (caught.count + 1) * hunt.prey.pull > pull)
    and (report.meal() > 0 or present == 0)
}

// Food pays for living first, then for regrowth in the arms' order, and then for spawning. It's
// wasted only once every arm is full, and only hungry tides in a row count.
spec fn has_paid_in_order(before: Game, after: Game, plan: Plan, report: Report) -> Bool {
  uses = report.digestion
  food = before.body.stored() + report.meal()
  living = 2 + before.place.steps_to(report.place) + if report.washed_to is none { 0 } else { 3 }
  spare = food - uses.lived - 3 * uses.grown.size
  has_regrown_in_order = every side: Side {
    uses.grown.has(side) == is_due_to_grow(before.body.arms, plan.regrow, food - uses.lived, side)
  }

  uses.lived == min(living, food)
    and uses.went_hungry == (food < living)
    and after.hungry_tides == (if food < living { before.hungry_tides + 1 } else { 0 })
    and has_regrown_in_order
    and uses.spawned == (if plan.spawn is :up_to(most) { min(most, spare) } else { spare })
    and uses.wasted == max(spare - uses.spawned - after.body.capacity(), 0)
}

// Spare food fills the prying arms first, and spending draws on the fullest.
spec fn has_filled_or_drawn(before: Body, after: Body, plan: Plan) -> Bool {
  if after.stored() >= before.stored() {
    is_filled_in_order(before.arms, after.arms, plan.prying())
  } else {
    is_drawn_from_fullest(before.arms, after.arms)
  }
}

// A body that went hungry lost one length and gained none. In any other, the arms that are reported
// to have grown did, and no other changed.
spec fn has_grown_or_withered(before: Body, after: Body, uses: Digestion) -> Bool {
  if uses.went_hungry {
    after.size() == before.size() - 1
      and every side: Side { after.arm(side).length <= before.arm(side).length }
  } else {
    every side: Side {
      after.arm(side).length == before.arm(side).length + if uses.grown.has(side) { 1 } else { 0 }
    }
  }
}

spec fn is_gradual_and_keeps_scars(before: Body, after: Body) -> Bool {
  every side: Side {
    after.arm(side).length <= before.arm(side).length + 1
      and after.arm(side).limit == before.arm(side).limit
  }
}

// Each food that's spawned settles one young in each open place, or three on every sixth tide.
spec fn young_due(before: Game, report: Report) -> Int {
  report.digestion.spawned * places_open_after_meals(before, report.place, report.caught)
    * if before.tide % 6 == 0 { 3 } else { 1 }
}

// The starfish eats first, and then any yearling there.
pub spec fn bed_after_meals(before: Game, hunted: Place, caught: Catch?, place: Place) -> Int {
  eaten = if place == hunted and caught is some(meal) and meal.prey == :mussel {
    meal.count
  } else {
    0
  }

  left = before.pool.at(place).mussels - eaten
  if before.yearlings.placed.has(place) and left > 3 { left - 1 } else { left }
}

pub spec fn places_open_after_meals(before: Game, hunted: Place, caught: Catch?) -> Int {
  places.count(place => bed_after_meals(before, hunted, caught, place) < 6)
}

// A bed loses just the mussels that were eaten, and spreads if there was no hunt and no yearling.
spec fn has_bed_held_or_spread(before: Game, after: Game, report: Report, place: Place) -> Bool {
  patch = after.pool.at(place)
  if (place == report.place and report.caught is not none) or before.yearlings.placed.has(place) {
    patch.mussels == bed_after_meals(before, report.place, report.caught, place) and patch.spat == 0
  } else {
    is_crowded = is_crowded_after_meals(before, report.place, report.caught, place)
    has_spread(before.pool.at(place), patch, place.height, is_crowded)
  }
}

spec fn is_crowded_after_meals(before: Game, hunted: Place, caught: Catch?, place: Place) -> Bool {
  places.any(
    other => other.steps_to(place) == 1 and bed_after_meals(before, hunted, caught, other) >= 6
  )
}

// The bed never grows, and is below 3 only if it was already or the starfish ate there.
spec fn is_kept_by_yearling(before: Game, after: Game, report: Report, place: Place) -> Bool {
  had = before.pool.at(place).mussels
  left = after.pool.at(place).mussels
  left <= had and (left >= min(had, 3) or (place == report.place and report.meal() > 0))
}

// The other prey lose just what was eaten, before they come and go.
spec fn have_residents_come_and_gone(
  before: Game,
  after: Game,
  report: Report,
  place: Place,
) -> Bool {
  left = residents_after_meal(before.pool, report.place, report.caught, place)
  has_lost_or_regained_resident(left, after.pool.at(place), place.height, before.tide)
}

spec fn residents_after_meal(before: Pool, hunted: Place, caught: Catch?, place: Place) -> Int {
  eaten = if place == hunted and caught is some(meal) and meal.prey != :mussel {
    meal.count
  } else {
    0
  }

  before.at(place).residents - eaten
}

// The gull has the arms nearest its side, and only those on the rock help to cling. The tide and
// its weather wait for an answer.
spec fn is_held_by_gull(before: Game, after: Game, plan: Plan) -> Bool {
  after.phase is :seized(seizure)
    and before.weather.gull is some(gull)
    and are_nearest_arms(after.body, gull, seizure.arms)
    and seizure.cling_odds == 30 + 2 * length_left_on_rock(after.body, plan)
    and is_same_tide(before, after)
    and after.weather == before.weather
    and identical(after.rng, before.rng)
}

// These are two of the remaining arms, or the only one, and no other is nearer to the gull.
spec fn are_nearest_arms(body: Body, gull: Side, held: [Side]) -> Bool {
  remaining = Side.all.count(side => body.arm(side).length > 0)
  held.size == min(remaining, 2) and (held.size < 2 or held[0] != held[1]) and every side in held {
    body.arm(side).length > 0 and every other: Side {
      held.has(other) or body.arm(other).length == 0 or side.distance(gull) <= other.distance(gull)
    }
  }
}

// Answering a gull may change only the body and the passing of time. That leaves the young, the
// hungry tides, the place and the pool, and any field that's added later.
spec fn leaves_the_rest_alone(before: Game, after: Game) -> Bool {
  Game { body, phase, year, tide, earlier_young, yearlings, weather, rng, .. } = after
  identical(after, Game {
    ..before,
    body,
    phase,
    year,
    tide,
    earlier_young,
    yearlings,
    weather,
    rng,
  })
}

// Nothing that the player did has any part in this weather, or in any that follows.
spec fn has_next_weather(before: Game, after: Game) -> Bool {
  identical((after.weather, after.rng), next_weather(before.rng, after.tide))
}

// The tide is over. The next has begun, unless the life has ended, for the first reason that fits.
spec fn has_ended_tide(before: Game, after: Game) -> Bool {
  phase: Phase = if after.body.size() == 0 {
    :over(:armless)
  } else if after.hungry_tides == 3 {
    :over(:starved)
  } else if before.tide == 36 and before.year == before.years {
    :over(:survived)
  } else {
    :planning
  }

  after.phase == phase
    and if phase is :planning {
      is_next_tide(before, after) and has_next_weather(before, after)
    } else {
      is_same_tide(before, after)
    }
}

spec fn is_same_tide(before: Game, after: Game) -> Bool {
  after.tide == before.tide and is_same_year(before, after)
}

spec fn is_same_year(before: Game, after: Game) -> Bool {
  after.year == before.year
    and after.earlier_young == before.earlier_young
    and after.yearlings == before.yearlings
}

// Tide 36 is followed by the first of a new year, whose only yearlings come of the year just ended.
spec fn is_next_tide(before: Game, after: Game) -> Bool {
  if before.tide == 36 {
    after.tide == 1
      and after.year == before.year + 1
      and after.earlier_young == after.young
      and after.yearlings.placed.is_empty()
      and after.yearlings.waiting == min((after.young - before.earlier_young) / 1_000, 15)
  } else {
    after.tide == before.tide + 1 and is_same_year(before, after)
  }
}
