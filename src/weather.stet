// The year, and what each tide brings: a swell from one side, and sometimes a gull.
import random { Rng }
import ./place { Height, Place }
import ./side { Side, side_count }

const season_tides = 9
const moon_tides = 6
pub const last_tide = 4 * season_tides
pub const max_years = 5
pub const max_surge = 3

pub type Tide = Int where 1 <= it <= last_tide
pub type Year = Int where 1 <= it <= max_years
pub type Percent = Int where 0 <= it <= 100
pub type Roll = Int where 0 <= it < 100

pub table Season | least_swell: Size | most_swell: Size | gull_odds: Percent {
  summer         | 8                 | 15               | 75
  autumn         | 11                | 20               | 70
  winter         | 16                | 26               | 50
  spring         | 9                 | 18               | 90
}

pub fn season_of(tide: Tide) -> Season { Season.all[(tide - 1) / season_tides] }
pub fn ends_season(tide: Tide) -> Bool { tide % season_tides == 0 }

// This is 0 on a moon tide.
pub fn tides_to_moon(tide: Tide) -> Size { (-tide).floor_mod(moon_tides) }

pub data Swell { from: Side, force: Size }

// Returns the swell's force at a place, before the surge is added.
pub fn Swell.force_at(self, place: Place) -> Size {
  max(@force - shelter(place.height) - 2 * @from.distance(place.side), 0)
}

table shelter(height: Height) -> Int {
  :rim   => 0
  :shelf => 4
  :floor => 8
}

// Returns the odds that a gull which lands on this side catches a starfish at this place.
pub fn strike_odds(gull: Side, place: Place) -> Percent {
  exposure(place.height, gull.distance(place.side))
}

table exposure(height: Height, distance: Int) -> Percent {
  :rim   | 0 => 70
  :rim   | 1 => 45
  :rim   | _ => 25
  :shelf | 0 => 40
  :shelf | 1 => 25
  :shelf | _ => 15
  :floor | 0 => 20
  :floor | 1 => 10
  :floor | _ => 0
}

// All of a tide's luck is drawn at once, so a seed brings the same years however it's played. An
// arm can sense the swell and the gull, but never the surge or the rolls.
pub data Weather {
  swell: Swell,
  gull: Side? = none,
  surge: Int where 0 <= it <= max_surge = 0,
  strike_roll: Roll = 0,
  cling_roll: Roll = 0,
}

pub fn Weather.draw(edit rng: Rng, season: Season) -> Weather {
  force = rng.between(season.least_swell, season.most_swell)
  Weather {
    swell: Swell { from: any_side(edit rng), force },
    gull: if rng.below(100) < season.gull_odds { any_side(edit rng) } else { none },
    surge: rng.between(0, max_surge),
    strike_roll: rng.below(100),
    cling_roll: rng.below(100),
  }
}

fn any_side(edit rng: Rng) -> Side { Side.all[rng.below(side_count)] }

pub fn Weather.wave_at(self, place: Place) -> Size { @swell.force_at(place) + @surge }

// Returns the side that the gull comes from, if it catches a starfish at this place.
pub fn Weather.strike_at(self, place: Place) -> Side? {
  gull = try @gull
  if @strike_roll < strike_odds(gull, place) { gull } else { none }
}
