// What the starfish knows. The map, the forecasts and the diary's pool are all drawn from a View.
import ./body { Body }
import ./game { Game }
import ./place { Place, place_count, places }
import ./pool { Patch }
import ./side { Side }
import ./weather { Swell, Tide, Year, max_surge, season_of, strike_odds }
import ./yearlings { Yearlings }

// Whatever isn't sensed is none.
pub data View {
  years: Year,
  year: Year,
  tide: Tide,
  body: Body,
  place: Place,
  young: Int,
  earlier_young: Int,
  hungry_tides: Int,
  yearlings: Yearlings,
  patches: [Patch?; place_count],
  swell: Swell?,
  gull: Side?,
}

// Each arm with an eye senses its own side of the pool, and any swell or gull that comes from
// there. The place underfoot is always felt.
pub fn sense(game: Game) -> View {
  claim every place: Place {
    result.at(place)
      == if place == game.place or sees(game, place.side) {
        game.whole_pool().at(place)
      } else {
        none
      }
  }

  claim result.swell
    == if sees(game, game.whole_weather().swell.from) { game.whole_weather().swell } else { none }
  claim every side: Side {
    (result.gull == side) == (game.whole_weather().gull == side and sees(game, side))
  }

  // The rest is what the starfish knows of itself and its young.
  claim result == View {
    years: game.years,
    year: game.year,
    tide: game.tide,
    body: game.body,
    place: game.place,
    young: game.young,
    earlier_young: game.earlier_young,
    hungry_tides: game.hungry_tides,
    yearlings: game.yearlings,
    patches: result.patches,
    swell: result.swell,
    gull: result.gull,
  }

  pool = game.whole_pool()
  weather = game.whole_weather()
  var patches: [Patch?; place_count] = [none; place_count]
  for place in places {
    if place == game.place or game.body.arm(place.side).has_eye() {
      patches[place.index()] = pool.at(place)
    }
  }

  swell = weather.swell
  View {
    years: game.years,
    year: game.year,
    tide: game.tide,
    body: game.body,
    place: game.place,
    young: game.young,
    earlier_young: game.earlier_young,
    hungry_tides: game.hungry_tides,
    yearlings: game.yearlings,
    patches,
    swell: if game.body.arm(swell.from).has_eye() { swell } else { none },
    gull: if weather.gull is some(side) and game.body.arm(side).has_eye() { side } else { none },
  }
}

spec fn sees(game: Game, side: Side) -> Bool { game.body.arm(side).length >= 3 }

pub fn View.at(self, place: Place) -> Patch? { @patches[place.index()] }

pub fn View.blind_sides(self) -> List<Side> {
  Side.all.filter(side => not @body.arm(side).has_eye())
}

pub data Range { least: Int, most: Int }

// Returns the range that this tide's wave will fall in. A swell that isn't sensed may be any that
// the season brings, from any blind side.
pub fn View.wave_at(self, place: Place) -> Range {
  claim if @swell is some(swell) {
    result.least == swell.force_at(place) and result.most == result.least + 3
  } else {
    every from in @blind_sides() {
      result.least <= Swell { from, force: season_of(@tide).least_swell }.force_at(place)
        and result.most >= Swell { from, force: season_of(@tide).most_swell }.force_at(place) + 3
    }
  }

  season = season_of(@tide)
  forces = if @swell is some(swell) {
    List.filled(1, swell.force_at(place))
  } else {
    @blind_sides().flat_map(from => {
      [season.least_swell, season.most_swell].map(force => Swell { from, force }.force_at(place))
    })
  }

  (some(least), some(most)) = (forces.min(), forces.max()) else {
    panic("a swell that isn't sensed comes from a blind side")
  }

  Range { least, most: most + max_surge }
}

// Returns the odds of being seized here, or none if a gull that isn't sensed might reach it.
pub fn View.gull_odds_at(self, place: Place) -> Int? {
  claim (result is none)
    == (@gull is none
      and any side: Side { @body.arm(side).length < 3 and strike_odds(side, place) > 0 })

  if @gull is some(gull) { return strike_odds(gull, place) }
  if @blind_sides().any(side => strike_odds(side, place) > 0) { none } else { 0 }
}

// Blindness makes a forecast vaguer, but never wrong.
pub proof fn forecast_is_true(game: Game, place: Place) {
  weather = game.whole_weather()
  claim if sense(game).wave_at(place) returns range {
    range.least <= weather.wave_at(place) <= range.most
  }

  claim if sense(game).gull_odds_at(place) is some(odds) {
    odds == if weather.gull is some(gull) { strike_odds(gull, place) } else { 0 }
  }

  // The gull strikes on just that many of the hundred rolls.
  claim if sense(game).gull_odds_at(place) is some(odds) {
    (weather.strike_at(place) is not none) == (weather.strike_roll < odds)
  }
}
