// One starfish's life, a tide at a time.
part game_spec

import bytes { Bytes }
import random { Rng }
import ./body {
  Body, Digestion, Ledger, is_drawn_from_fullest, is_due_to_grow, is_filled_in_order,
  records_shedding, records_tide,
}
import ./place { Place, Prey, food_in, places }
import ./plan { Hunt, Plan }
import ./pool { Pool, has_lost_or_regained_resident, has_spread }
import ./side { Side }
import ./weather { Tide, Weather, Year, last_tide, season_of, tides_to_moon }
import ./yearlings { Yearlings }

const first_meal_per_arm = 3
pub const moon_bonus = 3
pub const fatal_hunger = 3  // Going hungry for this many tides in a row ends a life.

pub type Ending = survived | starved | armless | eaten
pub type Phase = planning | seized(Seizure) | over(Ending)

// A gull has hold of the starfish, and will let go for any one of these arms.
pub data Seizure { arms: List<Side>, cling_odds: Int }

pub type Game {
  pub readonly phase: Phase = :planning,
  pub readonly years: Year,  // How long the life can last.
  pub readonly year: Year = 1,
  pub readonly tide: Tide = 1,
  pub readonly body: Body,
  pub readonly place: Place,
  pub readonly young: Int = 0,
  pub readonly earlier_young: Int = 0,  // Those of them that settled before this year.
  pub readonly hungry_tides: Int = 0,
  pub readonly yearlings: Yearlings = Yearlings.new(),
  pool: Pool,
  weather: Weather,
  rng: Rng,
}
  // Young never come free: one food settles at most three in each of the fifteen places.
  claim 0 <= @earlier_young <= @young <= 3 * 15 * @body.ledger.spawned

  claim @year <= @years

  // The forecast for a blind side relies on this.
  claim season_of(@tide).least_swell <= @weather.swell.force <= season_of(@tide).most_swell

  // A dead starfish never plays on, a life never ends for a reason that isn't so, and a gull can
  // always be bought off with an arm.
  claim match @phase {
    :planning | :over(:eaten) => can_live(@body, @hungry_tides)
    :seized(seizure) => can_live(@body, @hungry_tides)
      and not seizure.arms.is_empty()
      and every side in seizure.arms { @body.arm(side).length > 0 }
    :over(:survived) => can_live(@body, @hungry_tides) and @tide == 36 and @year == @years
    :over(:starved) => @hungry_tides == 3
    :over(:armless) => @body.size() == 0
  }

pub Game is Bytes

spec fn can_live(body: Body, hungry_tides: Int) -> Bool {
  body.size() > 0 and 0 <= hungry_tides < 3
}

pub fn Game.new(seed: Int, years: Year = 1) -> Game {
  claim result.body.ledger == Ledger { eaten: 15 }
  claim result.phase is :planning and result.tide == 1 and result.hungry_tides == 0
  claim result.year == 1 and result.years == years and result.young == 0
  claim result.earlier_young == 0 and result.yearlings.count() == 0

  var rng = random.new(seed)
  pool = Pool.new(edit rng)
  weather = Weather.draw(edit rng, season_of(1))
  Game {
    years,
    body: Body.new(first_meal_per_arm),
    place: Place { side: :c, height: :shelf },
    pool,
    weather,
    rng,
  }
}

// These two include what the starfish can't sense, so claims in main.stet limit who calls them.
pub fn Game.whole_pool(self) -> Pool { @pool }
pub fn Game.whole_weather(self) -> Weather { @weather }

pub data Catch { prey: Prey, count: Size, food: Size }

// What happened in one tide. `place` is where the starfish met the wave.
pub data Report {
  place: Place,
  wave: Int,
  grip: Int,
  washed_to: Place?,
  caught: Catch?,
  digestion: Digestion,
  young: Int,
}

pub fn Report.meal(self) -> Int { @caught?.food else 0 }

// Carries out a plan: the starfish crawls, pries, meets the wave and divides its food. Then
// the water drops, and a gull may seize it, in which case the tide ends with `shed` or `cling`.
pub fn Game.live(edit self, plan: Plan) -> Report {
  require @phase is :planning and plan.flaw(@body, @place) is none

  // The starfish crawls, and the wave is tested against just the arms that aren't prying.
  claim result.place == plan.place_from(old @place)
    and @place == (result.washed_to else result.place)
  claim result.wave == old @weather.wave_at(plan.place_from(@place))
  claim result.grip == length_left_on_rock(old @body, plan)
  claim (result.washed_to is not none) == (result.wave > result.grip)
  claim if result.washed_to is some(landing) { landing == Place { ..result.place, height: :floor } }

  // If it holds on, it hunts.
  claim (result.caught is not none) == (plan.hunt is not none and result.washed_to is none)
  claim has_caught_what_it_could(old self, plan, result)

  // It divides its food, and its arms change by just what that pays for.
  claim has_paid_in_order(old self, self, plan, result)
  claim records_tide(old @body.ledger, @body.ledger, result.meal(), result.digestion)
  claim has_filled_or_drawn(old @body, @body, plan)
  claim has_grown_or_withered(old @body, @body, result.digestion)
  claim is_gradual_and_keeps_scars(old @body, @body)

  // Its young settle.
  claim result.young == young_due(old self, result)
  claim @young == old @young + result.young and @years == old @years

  // The pool grows.
  claim every place: Place { has_bed_held_or_spread(old self, self, result, place) }
  claim every place in (old @yearlings).placed {
    is_kept_by_yearling(old self, self, result, place)
  }

  claim every place: Place { have_residents_come_and_gone(old self, self, result, place) }

  // The tide ends, unless a gull strikes a living starfish.
  claim if can_live(@body, @hungry_tides) and (old @weather).strike_at(@place) is not none {
    is_held_by_gull(old self, self, plan)
  } else {
    has_ended_tide(old self, self)
  }

  place = plan.place_from(@place)
  prying = plan.prying()
  wave = @weather.wave_at(place)
  grip = @body.grip(prying)
  proof grip_is_length_left_on_rock(@body, plan)
  holds = wave <= grip
  washed_to: Place? = if holds { none } else { place.landing() }

  caught = if holds and plan.hunt is some(hunt) { @hunt_at(place, hunt) } else { none }
  @pool.graze(@yearlings.placed)
  digestion = @divide_food(plan, caught?.food else 0, holds)

  prove @pool.open_places() == places_open_after_meals(old self, place, caught) by {
    prove every other: Place {
      @pool.at(other).mussels == bed_after_meals(old self, place, caught, other)
    }
  }

  young = young_from(digestion.spawned, @pool.open_places(), @tide)
  @young += young
  @grow_pool(hunted: if caught is none { none } else { place })

  @place = washed_to else place
  proof grip_is_length_left_on_rock(@body, plan)
  if @phase is not :over(_) { @meet_gull(prying) }
  Report { place, wave, grip, washed_to, caught, digestion, young }
}

fn Game.hunt_at(edit self, place: Place, hunt: Hunt) -> Catch {
  count = @pool.hunt(place, hunt.prey, @body.pull(hunt.arms))
  Catch { prey: hunt.prey, count, food: count * food_in(hunt.prey, place.height) }
}

// Spends the meal and the stores as planned, and ends the life if hunger kills. It charges for the
// crawl from `@place`, so that has to be where the tide began.
fn Game.divide_food(edit self, plan: Plan, meal: Size, holds: Bool) -> Digestion {
  proved require @phase is :planning

  budget = plan.budget(@place, @body.stored() + meal, holds)
  digestion = @body.digest(meal, plan.prying(), budget)
  @hungry_tides = if digestion.went_hungry { @hungry_tides + 1 } else { 0 }
  if death(@body, @hungry_tides) is some(ending) { @phase = :over(ending) }
  digestion
}

// A yearling hunts at its place on every tide, even if the bed is too thin for it to eat, so it
// holds that bed back just as the starfish's own hunt does.
fn Game.grow_pool(edit self, hunted: Place?) {
  var held_back = copy @yearlings.placed
  if hunted is some(place) { held_back.push(place) }
  @pool.grow(@tide, held_back)
}

// Ends the tide, unless a gull strikes.
fn Game.meet_gull(edit self, prying: [Side]) {
  proved require @phase is :planning

  if @weather.strike_at(@place) is some(gull) {
    @phase = :seized(seize(@body, gull, prying))
  } else {
    @end_tide()
  }
}

// Larvae can settle only where mussels have left them room.
pub fn young_from(spawned: Int, open_places: Int, tide: Tide) -> Int {
  spawned * open_places * if tides_to_moon(tide) == 0 { moon_bonus } else { 1 }
}

// A gull goes for the two arms nearest to where it landed.
fn seize(body: Body, gull: Side, prying: [Side]) -> Seizure {
  claim are_nearest_arms(body, gull, result.arms)
  claim result.cling_odds == 30 + 2 * body.grip(prying)

  var arms = Side.all.filter(side => body.arm(side).length > 0)
  arms.sort_by(side => side.distance(gull))
  arms.truncate(2)
  Seizure { arms, cling_odds: 30 + 2 * body.grip(prying) }
}

// Surrenders an arm to the gull, and returns the food that went with it.
pub fn Game.shed(edit self, side: Side) -> Int {
  require @phase is :seized(seizure) and seizure.arms.has(side)

  claim result == (old @body).arm(side).food
  claim @body.stored() == (old @body).stored() - result
  claim @body.arm(side).length == 0 and @body.arm(side).limit == (old @body).arm(side).limit - 1
  claim every other: Side { other == side or @body.arm(other) == (old @body).arm(other) }
  claim records_shedding(old @body.ledger, @body.ledger, result)

  // Shedding always gets the starfish away from the gull.
  claim @phase is not :seized(_) and @phase != :over(:eaten)
  claim has_ended_tide(old self, self)
  claim leaves_the_rest_alone(old self, self)

  food = @body.shed(side)
  if death(@body, @hungry_tides) is some(ending) {
    @phase = :over(ending)
  } else {
    @phase = :planning  // A gull can't hold an arm that's gone.
    @end_tide()
  }

  food
}

// Stakes the whole animal on its grip, and returns whether the gull gave up.
pub fn Game.cling(edit self) -> Bool {
  claim @body == old @body and leaves_the_rest_alone(old self, self)
  claim if old @phase is :seized(held) { result == (old @weather.cling_roll < held.cling_odds) }
  claim if result {
    has_ended_tide(old self, self)
  } else {
    @phase == :over(:eaten) and is_same_tide(old self, self)
  }

  :seized(seizure) = @phase else panic("only a seized starfish clings")
  escapes = @weather.cling_roll < seizure.cling_odds
  if escapes { @end_tide() } else { @phase = :over(:eaten) }
  escapes
}

// Places some waiting yearlings, which is free and takes no tide.
pub fn Game.settle(edit self, chosen: [Place]) {
  require @phase is :planning and @yearlings.obstacle(chosen) is none

  claim identical(self, Game { ..old self, yearlings: @yearlings })
  claim @yearlings.placed == old @yearlings.placed + chosen
    and @yearlings.waiting == old @yearlings.waiting - chosen.size

  @yearlings.settle(chosen)
}

pub fn death(body: Body, hungry_tides: Int) -> Ending? {
  if body.size() == 0 { :armless } else if hungry_tides >= fatal_hunger { :starved } else { none }
}

// Moves on from a tide that the starfish has lived through, once no gull has hold of it.
fn Game.end_tide(edit self) {
  proved require @phase is not :over(_)

  // Not even a new year gives anything back, to the body or to the pool.
  claim @body == old @body and leaves_the_rest_alone(old self, self)
  claim has_ended_tide(old self, self)

  if @tide < last_tide {
    @start_tide(@tide + 1)
  } else if @year < @years {
    @start_year()
  } else {
    @phase = :over(:survived)
  }
}

// The old yearlings leave, and the young of the year just ended give the new ones.
fn Game.start_year(edit self) {
  proved require @phase is not :over(_) and @year < @years

  @year += 1
  @yearlings = Yearlings.new(@young - @earlier_young)
  @earlier_young = @young
  @start_tide(1)
}

fn Game.start_tide(edit self, tide: Tide) {
  proved require @phase is not :over(_)

  (weather, rng) = next_weather(@rng, tide)
  @phase = :planning
  @tide = tide
  @weather = weather
  @rng = rng
}

fn next_weather(take rng: Rng, tide: Tide) -> (Weather, Rng) {
  weather = Weather.draw(edit rng, season_of(tide))
  (weather, rng)
}
