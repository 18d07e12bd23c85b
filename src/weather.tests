test "the year has four seasons, and ends on its sixth moon" {
  expect season_of(1) == :summer and season_of(9) == :summer and season_of(10) == :autumn
  expect season_of(27) == :winter and season_of(36) == :spring
  expect tides_to_moon(1) == 5 and tides_to_moon(6) == 0 and tides_to_moon(36) == 0
}

test "a wave is weaker lower down, and further round the pool" {
  weather = Weather { swell: Swell { from: :b, force: 11 }, surge: 2 }
  expect weather.wave_at(Place { side: :b, height: :rim }) == 13
  expect weather.wave_at(Place { side: :a, height: :shelf }) == 7
  expect weather.wave_at(Place { side: :e, height: :floor }) == 2
}

test "a gull strikes as often as its odds say" (gull: Side, place: Place) {
  var strikes = 0
  for strike_roll in 0..100 {
    weather = Weather { swell: Swell { from: :a, force: 0 }, gull, strike_roll }
    if weather.strike_at(place) == gull { strikes += 1 }
  }

  expect strikes == strike_odds(gull, place)
}

test "a swell stays within its season's range" (seed: u32, season: Season) {
  var rng = random.new(seed)
  expect season.least_swell <= Weather.draw(edit rng, season).swell.force <= season.most_swell
}

// The odds that the player is shown are true only if the rolls are fair.
test "surges, sides and rolls are fair, and gulls come as often as the season says" {
  (season, gull_percent) =
    each((Season.summer, 75), (Season.autumn, 70), (Season.winter, 50), (Season.spring, 90))
  var rng = random.new(1)
  tides = List.filled_by(50_000, _ => Weather.draw(edit rng, season))
  for surge in 0..=3 { expect is_near(tides, 25, tide => tide.surge == surge) }
  for side in Side.all {
    expect is_near(tides, 20, tide => tide.swell.from == side)
    expect is_near(tides, gull_percent / 5, tide => tide.gull == side)
  }

  // Being caught mustn't make clinging any more or less likely to work.
  caught = tides.filter(tide => tide.strike_roll < 70)
  for odds in 0..=100 by 10 {
    expect is_near(tides, odds, tide => tide.strike_roll < odds)
    expect is_near(caught, odds, tide => tide.cling_roll < odds)
  }
}

// Whether it happens on this percentage of the tides, give or take one.
fn is_near(tides: [Weather], percent: Int, happens: fn(Weather) -> Bool) -> Bool {
  (100 * tides.count(happens) - percent * tides.size).abs() <= tides.size
}
