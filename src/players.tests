// Simple players that see only what a person would. They keep the game's choices worth making.
import ./game { Game }
import ./place { Prey, food_in, places }
import ./plan { Hunt, Plan }
import ./senses { View, sense }
import ./side { Side }
import ./weather { last_tide, tides_to_moon }

pub data Player {
  minds_gulls: Bool = true,
  regrows: Bool = true,
  waits_for_moon: Bool = true,
  eats_mussels: Bool = true,
  clings: Bool = false,
}

// Plays a whole year, and returns how it ended.
fn Player.play(self, seed: Int) -> Game {
  var game = Game.new(seed)
  while game.phase is :planning { @play_tide(edit game) }
  game
}

fn Player.play_tide(self, edit game: Game) {
  _ = game.live(@choose(sense(game)))
  :seized(seizure) = game.phase else return
  if @clings {
    _ = game.cling()
  } else {
    _ = game.shed(seizure.arms.min_by(side => game.body.arm(side).length) else panic("no arm"))
  }
}

pub fn Player.choose(self, view: View) -> Plan {
  var plans = List<Plan>()
  arms = Side.all.filter(side => view.body.arm(side).length > 0)
  for destination in places {
    plans.push(Plan { destination })
    for prey in [Prey.mussel, destination.height.resident] {
      if prey == :mussel and not @eats_mussels { continue }
      for first in 0..arms.size {
        for end in first + 1..=arms.size {
          plans.push(Plan { destination, hunt: Hunt { prey, arms: copy arms[first..end] } })
        }
      }
    }
  }

  plans.retain(plan => plan.flaw(view.body, view.place) is none)
  var best = copy (plans.max_by(plan => @worth(view, plan)) else panic("resting is always allowed"))
  if @regrows and view.tide < last_tide - 6 and view.body.stored() >= 6 {
    best.regrow = Side.all.filter(side => view.body.arm(side).can_grow())
  }

  // What's stored already may be spawned, as long as a little is kept to live on.
  kept = if @waits_for_moon and tides_to_moon(view.tide) > 0 { view.body.capacity() - 8 } else { 4 }
  best.spawn = if view.tide == last_tide {
    :all
  } else {
    :up_to(max(view.body.stored() - max(kept, 4), 0))
  }

  best
}

// Estimates what a plan will bring, in hundredths of a food.
fn Player.worth(self, view: View, plan: Plan) -> Int {
  place = plan.place_from(view.place)
  var gain = 0
  if plan.hunt is some(hunt) and view.at(place) is some(patch) {
    opened = patch.opened_by(hunt.prey, view.body.pull(hunt.arms))
    gain = opened * food_in(hunt.prey, place.height)
    if hunt.prey == :mussel and patch.mussels >= 4 { gain += 2 * opened }
  }

  crawling = 100 * view.place.steps_to(place)
  wave = view.wave_at(place)
  holds = (
    100 * (view.body.grip(plan.prying()) - wave.least + 1) / (wave.most - wave.least + 1)
  ).clamp(0, 100)
  holds * gain
    - 3 * (100 - holds)
    - crawling
    - if @minds_gulls { 30 * (view.gull_odds_at(place) else 8) } else { 0 }
}

const game_count = 40

fn Player.games(self) -> List<Game> { List.filled_by(game_count, seed => @play(seed)) }
fn average_young(games: [Game]) -> Int { games.sum(game => game.young) / game_count }

test "a careful player usually survives, though seldom unscarred" {
  games = Player {}.games()
  expect games.count(game => game.phase == :over(:survived)) >= game_count * 3 / 4
  expect games.count(game => game.body.ledger.regrown > 0) >= game_count * 3 / 4
  expect 5_000 <= average_young(games) <= 8_000
}

test "each kind of care pays for itself" {
  careless = each(
    Player { minds_gulls: false },
    Player { regrows: false },
    Player { waits_for_moon: false },
    Player { eats_mussels: false },
  )

  expect average_young(careless.games()) < average_young(Player {}.games()) * 9 / 10
}

test "a seed brings the same weather however it's played" (seed: u32, other: Player) {
  var game = Game.new(seed, years: 2), other_game = Game.new(seed, years: 2)
  while game.phase is :planning and other_game.phase is :planning {
    expect game.tide == other_game.tide and game.whole_weather() == other_game.whole_weather()
    Player {}.play_tide(edit game)
    other.play_tide(edit other_game)
  }
}
