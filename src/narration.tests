import ./body { Body }
import ./game { Catch, Game, each_frail_game, each_frail_game_seized, with_unsensed_bed }
import ./place { Place, place_count }
import ./plan { Hunt }
import ./pool { Patch }
import ./senses { sense }
import ./weather { Swell }

const c1 = Place { side: :c, height: :rim }
const pry_on_rim = Plan { destination: c1, hunt: Hunt { prey: :mussel, arms: [:a, :b] } }

fn view_of(patch: Patch?, force: Size) -> View {
  var view = View { ..sense(Game.new(1)), swell: Swell { from: :c, force }, gull: :b }
  view.patches[c1.index()] = patch
  view
}

test "a preview gives the meal, the risks and the spending" {
  view = view_of(Patch { mussels: 4, residents: 0 }, 12)
  expect preview(view, Plan { ..pry_on_rim, spawn: :up_to(5) }).lines() == [
    "Plan: crawl to c1, and pry with arms a, b to open 2 mussels for 12 food.",
    "  Grip 15 against a wave of 12-15: you'll hold.",
    "  If you hold: 3 to live, 5 to spawn (75 young), leaving 19. Gull risk: 45%.",
  ]
}

test "a preview warns of a wave that may be too strong" {
  expect preview(view_of(none, each(13, 15)), pry_on_rim).contains("you MAY be torn off")
  expect preview(view_of(none, 16), pry_on_rim).contains("you WILL be torn off")
}

test "a preview gives each outcome that the wave may have, and no other" {
  held = "  If you hold: 3 to live, leaving 24. Gull risk: 45%."
  torn = "  If you're torn off: 6 to live, leaving 9. Gull risk: 10%."
  bed = Patch { mussels: 4, residents: 0 }
  expect preview(view_of(bed, each(13, 15)), pry_on_rim).lines()[2..] == [held, torn]
  expect preview(view_of(bed, 16), pry_on_rim).lines()[2..] == [torn]
}

test "a preview doesn't count prey that can't be sensed" {
  text = preview(view_of(none, 0), pry_on_rim)
  expect text.contains("at whatever mussels are there")
    and text.contains("If you hold but find nothing")
}

test "food that's spawned with no place open is previewed as 0 young" {
  view = View { ..view_of(none, 0), patches: [Patch { mussels: 6, residents: 0 }; place_count] }
  expect preview(view, Plan { spawn: :up_to(5) }).contains("5 to spawn (0 young), leaving 8.")
}

test "a place that can't be sensed makes the young a range" {
  view = View { ..view_of(none, 0), tide: 6, body: Body.new(10) }
  expect preview(view, Plan { spawn: :up_to(30) }).contains("30 to spawn (1,260-1,350 young),")
  expect not preview(view, Plan {}).contains("young")
}

test "a hunt that can't be foreseen gives young only where it gives the food" {
  expect preview(view_of(none, 13), Plan { ..pry_on_rim, spawn: :all }).lines()[2..] == [
    "  If you hold: you eat what you find. Gull risk: 45%.",
    "  If you hold but find nothing: 3 to live, 12 to spawn (168-180 young), leaving 0.",
    "  If you're torn off: 6 to live, 9 to spawn (126-135 young), leaving 0. Gull risk: 10%.",
  ]
}

test "a report tells the tide in order" {
  report = Report {
    place: c1,
    wave: 9,
    grip: 10,
    washed_to: none,
    caught: Catch { prey: :mussel, count: 1, food: 6 },
    digestion: Digestion { lived: 2, went_hungry: false, grown: [:e], spawned: 4, wasted: 0 },
    young: 52,
  }

  expect report_text(report).lines() == [
    "A wave of 9 breaks over c1. Your grip of 10 holds.",
    "You pry open 1 mussel, and slide your stomach in: 6 food.",
    "Food: 2 to live, 3 to regrow arm e, 4 to spawn.",
    "Your spawn clouds the water, and 52 young find room to settle.",
  ]
}

test "a seizure states the price of each choice" {
  expect seizure_text(view_of(none, 0), Seizure { arms: [:d], cling_odds: 50 }).lines() == [
    "The water drops, and a GULL has you by arm d!",
    "  shed d   Escape, and lose length 5 and 3 food. It will regrow only to 4.",
    "  cling    The gull gives up 50% of the time. If not, you're eaten.",
  ]
}

test "a preview says which regrowth can't be paid for" {
  var view = view_of(none, 0)
  for side in Side.all[..3] { _ = view.body.shed(side) }
  expect preview(view, Plan { regrow: [:a, :b] })
    .ends_with("3 to regrow arm a, leaving 1. Not enough to regrow arm b. Gull risk: 25%.\n")
}

test "the words fit the numbers" {
  offer = seizure_text(view_of(none, 0), Seizure { arms: [:d], cling_odds: 80 })
  expect offer.ends_with("  cling    The gull gives up 80% of the time. If not, you're eaten.\n")

  digestion = Digestion { lived: 2, went_hungry: false, grown: [], spawned: 1, wasted: 0 }
  report = Report {
    place: c1,
    wave: 9,
    grip: 10,
    washed_to: none,
    caught: none,
    digestion,
    young: 1,
  }

  expect report_text(report).contains("1 young finds room")
  expect report_text(Report { ..report, young: 2 }).contains("2 young find room")
}

test "a gull's offer gives the true price of an arm, or else says that losing it kills" {
  var game = each_frail_game_seized()
  :seized(seizure) = game.phase else panic("no gull")
  before = copy game.body
  offer = seizure_text(sense(game), seizure)

  food = game.shed(:a)
  length = before.size() - game.body.size()
  limit = game.body.arm(:a).limit
  future = if limit == 0 { "never regrow" } else { "regrow only to {limit}" }
  expect offer.contains("DIE") == (game.phase is :over(_))
  expect offer.contains("Escape, and lose length {length} and {food} food. It will {future}.")
    == (game.phase is :planning)
}

test "however frail the body, a preview warns of death exactly when resting kills" {
  var game = each_frail_game()
  text = preview(sense(game), Plan {})

  (if_held, if_torn) = text.cut_text("If you're torn off")
  promised = if game.live(Plan {}).washed_to is none { if_held } else { if_torn else "" }
  expect promised.contains("DIE") == (game.phase is :over(_))
}

test "a preview's young give away nothing of a blind side, though the tide counts it" {
  (bed, young) = each((0, 75), (5, 75), (6, 70), (8, 70))
  var game = with_unsensed_bed(bed)
  plan = Plan { spawn: :up_to(5) }
  expect preview(sense(game), plan).contains("5 to spawn (60-75 young),")
  expect game.live(plan).young == young
}
