import ./body { Budget }
import ./pool { Bed, Patch }
import ./weather { Swell }

const c1 = Place { side: :c, height: :rim }
const c3 = Place { side: :c, height: :floor }
const pry_on_rim = Plan { destination: c1, hunt: Hunt { prey: :mussel, arms: [:a, :b, :c] } }
const calm = 9  // The weakest swell that both summer and spring bring.

type SummerSwell = Int where 8 <= it <= 15

// Returns a new game with four mussels at c1, where a wave of this force is about to break.
fn before_wave(force: SummerSwell) -> Game {
  var game = Game.new(1)
  game.weather = Weather { swell: Swell { from: :c, force } }
  game.pool.patches[c1.index()] = Patch { mussels: 4, residents: 0 }
  game
}

test "a grip that equals the wave holds, and the meal is eaten" {
  var game = before_wave(10)
  report = game.live(pry_on_rim)
  expect report.grip == 10 and report.washed_to is none
  expect report.caught == Catch { prey: :mussel, count: 3, food: 18 }
  expect game.body.stored() == 15 + 18 - 3 and game.pool.at(c1).mussels == 1
  expect game.place == c1 and game.tide == 2
}

test "a stronger wave tears off a prying starfish, which gets nothing" {
  var game = before_wave(11)
  report = game.live(pry_on_rim)
  expect report.washed_to == c3 and report.caught is none and game.place == c3
  expect game.body.stored() == 15 - 3 - 3
    and game.pool.at(c1) == Patch { mussels: 4, residents: 0, spat: 1 }
}

test "the same wave leaves a starfish that isn't prying" {
  var game = before_wave(11)
  expect game.live(Plan { destination: c1 }).washed_to is none
}

test "a hunt that finds nothing still holds the mussels back" {
  var game = before_wave(calm)
  game.pool.patches[c1.index()].spat = 3
  report = game.live(Plan { destination: c1, hunt: Hunt { prey: :barnacle, arms: [:a] } })
  expect report.caught == Catch { prey: :barnacle, count: 0, food: 0 }
  expect game.pool.at(c1) == Patch { mussels: 4, residents: 0, spat: 0 }
}

test "spawning pays for each open place, and triple under the moon" {
  var game = before_wave(calm)
  game.pool.patches[c1.index()].mussels = 6
  var moonlit = Game { ..game, tide: 6 }
  expect game.live(Plan { spawn: :up_to(4) }).young == 4 * 14
  expect moonlit.live(Plan { spawn: :all }).young == 13 * 14 * 3
  expect moonlit.young == 13 * 14 * 3 and moonlit.body.stored() == 0
}

test "young settle after the meal, and before the beds grow" {
  var thinned = before_wave(calm), choking = before_wave(calm)
  thinned.pool.patches[c1.index()].mussels = 6
  expect thinned.live(Plan { ..pry_on_rim, spawn: :up_to(1) }).young == 15

  choking.pool.patches[c1.index()] = Patch { mussels: 5, residents: 0, spat: 3 }
  expect choking.live(Plan { spawn: :up_to(1) }).young == 15
  expect choking.live(Plan { spawn: :up_to(1) }).young == 14 and choking.young == 29
}

// The same, with a yearling at c1 and a bed there that's about to gain a mussel.
fn with_yearling(force: SummerSwell, mussels: Bed) -> Game {
  var game = Game { ..before_wave(force), years: 2, year: 2, yearlings: Yearlings.new(1_000) }
  game.settle([c1])
  game.pool.patches[c1.index()] = Patch { mussels, residents: 0, spat: 3 }
  game
}

test "a yearling eats after the starfish, which gets none of its meal" {
  (bed, left) = each((8, 4), (7, 3), (6, 3), (4, 1))
  var game = with_yearling(calm, bed)
  expect game.live(pry_on_rim).caught == Catch { prey: :mussel, count: 3, food: 18 }
  expect game.body.ledger.eaten == 15 + 18 and game.pool.at(c1).mussels == left
}

test "a yearling eats and holds its bed back, even if the starfish is torn off" {
  (bed, left) = each((5, 4), (2, 2))
  var game = with_yearling(11, bed)
  expect game.live(pry_on_rim).washed_to == c3
  expect game.pool.at(c1) == Patch { mussels: left, residents: 0, spat: 0 }
}

test "choking is judged after the yearlings have eaten" {
  (bed, young, growth) = each((6, 15, 1), (7, 14, 2))
  var game = with_yearling(calm, bed)
  beside = Place { side: :b, height: :rim }
  game.pool.patches[beside.index()].spat = 0
  expect game.live(Plan { spawn: :up_to(1) }).young == young and game.pool.at(beside).spat == growth
}

test "yearlings eat on tide 36 before they leave, and their beds spread again after it" {
  var game = Game { ..with_yearling(calm, 5), years: 3, tide: 36 }
  _ = game.live(Plan {})
  expect game.year == 3 and game.pool.at(c1).mussels == 4 and game.pool.at(c1).spat == 0
  _ = game.live(Plan {})
  expect game.pool.at(c1).mussels == 4 and game.pool.at(c1).spat == 1
}

test "three hungry tides in a row end a life, and a meal starts the count again" {
  var game = before_wave(calm)
  _ = game.live(Plan { destination: c3, spawn: :all })
  for _ in 0..2 { _ = game.live(Plan {}) }
  expect game.hungry_tides == 2 and game.phase is :planning

  var fed = copy game
  _ = fed.live(Plan { hunt: Hunt { prey: :clam, arms: [:a, :b, :c] } })
  expect fed.hungry_tides == 0

  _ = game.live(Plan {})
  expect game.phase == :over(:starved) and game.body.size() == 22
}

test "a life ends with its last tide" {
  var game = Game { ..before_wave(calm), tide: 36 }
  _ = game.live(Plan {})
  expect game.phase == :over(:survived) and game.tide == 36
}

// Returns a game in which a gull from side b has just caught the starfish prying with three arms.
fn seized_game(cling_roll: Int) -> Game {
  var game = before_wave(calm)
  game.weather = Weather { ..game.weather, gull: :b, cling_roll }
  _ = game.live(pry_on_rim)
  game
}

test "a gull seizes the nearest arms, and the tide waits for an answer" {
  game = seized_game(0)
  expect game.phase == :seized(Seizure { arms: [:b, :a], cling_odds: 50 }) and game.tide == 1
}

test "shedding escapes, at the price of the arm and its food" {
  var game = seized_game(99)
  expect game.body.stored() == 30
  expect game.shed(:a) == 10
  expect game.body.stored() == 20 and game.phase is :planning and game.tide == 2
}

test "clinging keeps everything or loses everything" {
  var lucky = seized_game(49), unlucky = seized_game(50)
  expect lucky.cling() and lucky.body.size() == 25 and lucky.tide == 2
  expect not unlucky.cling() and unlucky.phase == :over(:eaten)
}

test "a gull passes over missing arms, and shedding the last one ends a life" {
  var game = before_wave(calm)
  for side in Side.all[..4] { _ = game.body.shed(side) }
  game.weather.gull = :c
  _ = game.live(Plan {})
  expect game.phase == :seized(Seizure { arms: [:e], cling_odds: 40 })
  _ = game.shed(:e)
  expect game.phase == :over(:armless)
}

test "starving on the last tide isn't surviving, and no gull comes for the dead" {
  var game = before_wave(calm)
  _ = game.live(Plan { spawn: :all })
  game = Game {
    ..game,
    tide: 36,
    hungry_tides: 2,
    weather: Weather { ..game.weather, gull: :c, strike_roll: 0 },
  }

  _ = game.live(Plan {})
  expect game.phase == :over(:starved)
}

test "escaping a gull on the last tide is surviving" {
  var game = Game { ..seized_game(0), tide: 36 }
  if each(true, false) { _ = game.shed(:a) } else { _ = game.cling() }
  expect game.phase == :over(:survived) and game.tide == 36
}

test "tide 36 leads to a new summer, which gives nothing back" {
  var game = Game { ..before_wave(calm), years: 3, tide: 36, hungry_tides: 1 }
  _ = game.body.shed(:a)
  _ = game.body.digest(0, [], Budget { living: 12 })
  var last_year = Game { ..game, year: 3 }
  _ = game.live(Plan { destination: c3 })
  _ = last_year.live(Plan { destination: c3 })

  expect game.phase is :planning and game.year == 2 and game.tide == 1
  expect last_year.phase == :over(:survived) and last_year.year == 3
  expect game.body == last_year.body and game.pool == last_year.pool
  expect game.body.arm(:a).limit == 4 and game.hungry_tides == 2 and game.place == c3
}

test "a new year waits for the gull to be answered" {
  var game = Game { ..before_wave(calm), years: 2, tide: 36 }
  game.weather.gull = :b
  _ = game.live(Plan { ..pry_on_rim, spawn: :up_to(1) })
  expect game.phase is :seized(_) and game.year == 1 and game.earlier_young == 0

  if each(true, false) { _ = game.shed(:a) } else { _ = game.cling() }
  expect game.phase is :planning and game.year == 2 and game.tide == 1
  expect game.young == 45 and game.earlier_young == 45
}

test "only the year just ended gives yearlings, and the old ones leave" {
  (young, yearlings) = each((999, 0), (1_999, 1))
  var game = Game {
    ..before_wave(calm),
    years: 3,
    year: 2,
    tide: 36,
    yearlings: Yearlings.new(4_806),
  }

  _ = game.body.digest(200, [], Budget { living: 0, spawn: 200 })
  game = Game { ..game, earlier_young: 4_806, young: 4_806 + young }
  game.settle([c1, c3])
  _ = game.live(Plan {})
  expect game.year == 3 and game.young == 4_806 + young
  expect game.yearlings.waiting == yearlings and game.yearlings.placed.is_empty()
}

test "the young of tide 36 count toward the yearlings" {
  var game = Game { ..before_wave(calm), years: 2, tide: 36, body: Body.new(10) }
  expect game.live(Plan { spawn: :all }).young == 2_160 and game.yearlings.waiting == 2
}

test "a death on tide 36 ends a life that had years to come" {
  var eaten = Game { ..seized_game(99), years: 2, tide: 36 }
  _ = eaten.cling()
  expect eaten.phase == :over(:eaten) and eaten.year == 1 and eaten.tide == 36

  var starved = Game { ..before_wave(calm), years: 2, tide: 36, hungry_tides: 2, body: Body.new(0) }
  _ = starved.live(Plan {})
  expect starved.phase == :over(:starved) and starved.year == 1 and starved.tide == 36
}

// Returns the weather of each tide that a life could last.
fn weather_of_life(seed: Int, years: Year) -> List<Weather> {
  var game = Game.new(seed, years)
  var tides: List<Weather> = [game.weather]
  for _ in 1..36 * years {
    game.end_tide()
    tides.push(game.weather)
  }

  tides
}

test "each year has new weather, which doesn't depend on the life's length" (
  seed: u32,
  years: Year,
) {
  longest = weather_of_life(seed, 5)
  expect weather_of_life(seed, years) == longest[..36 * years]
  for later in 1..5 {
    for earlier in 0..later {
      expect longest[36 * later..][..36] != longest[36 * earlier..][..36]
    }
  }
}

test "answering a gull leaves the young, the hunger, the place and the pool alone" {
  var game = before_wave(calm)
  _ = game.live(Plan { spawn: :all })
  game.weather = Weather { swell: Swell { from: :c, force: calm }, gull: :a }
  _ = game.live(Plan { destination: c1 })
  seized = copy game

  if each(true, false) { _ = game.shed(:a) } else { _ = game.cling() }
  expect game.phase is :planning and game.young == 13 * 15 and game.hungry_tides == 1
  expect game.place == c1 and game.pool == seized.pool
}

test "a length that has just regrown helps against the gull, though not against the wave" {
  var game = before_wave(calm)
  _ = game.body.shed(:a)
  game.weather.gull = :c
  expect game.live(Plan { regrow: [:a] }).grip == 20
  expect game.phase == :seized(Seizure { arms: [:c, :b], cling_odds: 30 + 2 * 21 })
}

// Tries the frail bodies that play seldom reaches: arm a has any scars and length, and any of the
// others may be gone.
fn each_frail_body() -> Body {
  var body = Body.new(each(0, 3))
  for side in Side.all[1..] {
    if each(true, false) { _ = body.shed(side) }
  }

  growth = each(1..=4)
  for _ in 0..each(0..=4) {
    _ = body.shed(:a)
    for _ in 0..growth { _ = body.digest(3, [], Budget { living: 0, regrow: [:a] }) }
  }

  body
}

// These three are for narration.tests, which can't set a game's fields itself.
pub fn each_frail_game_seized() -> Game {
  seizure = Seizure { arms: [:a], cling_odds: 50 }
  Game { ..before_wave(calm), body: each_frail_body(), phase: :seized(seizure) }
}

// The starfish is on the floor, where only the frailest is torn off.
pub fn each_frail_game() -> Game {
  var game = Game { ..before_wave(calm), body: each_frail_body(), hungry_tides: each(0..3) }
  game.place = Place { side: :a, height: :floor }
  game.weather.surge = each(0, 3)
  game
}

// Arm b is gone, and this many mussels are at b1.
pub fn with_unsensed_bed(mussels: Bed) -> Game {
  var game = before_wave(calm)
  _ = game.body.shed(:b)
  game.pool.patches[Place { side: :b, height: :rim }.index()].mussels = mussels
  game
}
