import ./plan { Hunt }
import ./pool { Patch }
import ./weather { Swell }

const c1 = Place { side: :c, height: :rim }
const c3 = Place { side: :c, height: :floor }
const pry_on_rim = Plan { destination: c1, hunt: Hunt { prey: :mussel, arms: [:a, :b, :c] } }

// Returns a new game with four mussels at c1, where a wave of this force is about to break.
fn before_wave(force: Size) -> Game {
  var game = Game.new(1)
  game.weather = Weather { swell: Swell { from: :c, force } }
  game.pool.patches[c1.index()] = Patch { mussels: 4, residents: 0 }
  game
}

test "a grip that equals the wave holds, and the meal is eaten" {
  var game = before_wave(10)
  report = game.live(pry_on_rim)
  expect report.grip == 10 and report.washed_to is none
  expect report.caught == Catch { prey: :mussel, count: 3, food: 18 }
  expect game.body.stored() == 15 + 18 - 3 and game.pool.at(c1).mussels == 1
  expect game.place == c1 and game.tide == 2
}

test "a stronger wave tears off a prying starfish, which gets nothing" {
  var game = before_wave(11)
  report = game.live(pry_on_rim)
  expect report.washed_to == c3 and report.caught is none and game.place == c3
  expect game.body.stored() == 15 - 3 - 3
    and game.pool.at(c1) == Patch { mussels: 4, residents: 0, spat: 1 }
}

test "the same wave leaves a starfish that isn't prying" {
  var game = before_wave(11)
  expect game.live(Plan { destination: c1 }).washed_to is none
}

test "spawning pays for each open place, and triple under the moon" {
  var game = before_wave(0)
  game.pool.patches[c1.index()].mussels = 6
  var moonlit = Game { ..game, tide: 6 }
  expect game.live(Plan { spawn: :up_to(4) }).young == 4 * 14
  expect moonlit.live(Plan { spawn: :all }).young == 13 * 14 * 3
  expect moonlit.young == 13 * 14 * 3 and moonlit.body.stored() == 0
}

test "three hungry tides in a row end a life, and a meal starts the count again" {
  var game = before_wave(0)
  _ = game.live(Plan { destination: c3, spawn: :all })
  for _ in 0..2 { _ = game.live(Plan {}) }
  expect game.hungry_tides == 2 and game.phase is :planning

  var fed = copy game
  _ = fed.live(Plan { hunt: Hunt { prey: :clam, arms: [:a, :b, :c] } })
  expect fed.hungry_tides == 0

  _ = game.live(Plan {})
  expect game.phase == :over(:starved) and game.body.size() == 22
}

test "a life ends with its last tide" {
  var game = Game { ..before_wave(0), tide: 36 }
  _ = game.live(Plan {})
  expect game.phase == :over(:survived) and game.tide == 36
}
