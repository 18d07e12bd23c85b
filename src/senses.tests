import ./plan { Plan }

const b1 = Place { side: :b, height: :rim }
const c1 = Place { side: :c, height: :rim }

// Rests on the rim in year after year, until a gull takes arm c there.
fn without_arm_c(first_seed: Int) -> Game {
  var seed = first_seed
  loop {
    var game = Game.new(seed)
    _ = game.live(Plan { destination: c1 })
    if game.phase is :seized(seizure) and seizure.arms.has(:c) {
      _ = game.shed(:c)
      return game
    }

    seed += 1
  }
}

test "a whole starfish senses everything but the surge" (seed: u32) {
  game = Game.new(seed)
  view = sense(game)
  force = game.whole_weather().swell.force_at(b1)
  expect places.all(place => view.at(place) == game.whole_pool().at(place))
  expect view.wave_at(b1) == Range { least: force, most: force + 3 }
  expect view.gull == game.whole_weather().gull and view.gull_odds_at(b1) is not none
}

test "a shed arm's side goes dark, apart from the place underfoot" {
  view = sense(without_arm_c(0))
  expect places.filter(place => view.at(place) is none).map(place => place.name()) == ["c2", "c3"]
}

test "a half-blind forecast is vaguer, but never wrong" (seed: u32, place: Place) {
  game = without_arm_c(seed)
  view = sense(game)
  range = view.wave_at(place)
  expect (view.swell is none) == (game.whole_weather().swell.from == :c)
  expect range.least <= game.whole_weather().wave_at(place) <= range.most
  if view.gull_odds_at(place) is some(odds) {
    expect odds == (game.whole_weather().gull.map(gull => Int(strike_odds(gull, place))) else 0)
  }
}
