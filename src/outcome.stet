// What a plan would come to, worked out from just what the starfish senses.
import ./body { Body, Digestion }
import ./game { Catch, Game, bed_after_meals, places_open_after_meals, young_from }
import ./place { Place, food_in, places }
import ./plan { Plan }
import ./pool { Patch }
import ./senses { Range, View, sense }

// One way that a tide may go. `body` is as it would be before any gull.
pub data Outcome { body: Body, digestion: Digestion, young: Range }

// Returns what the starfish would catch if it held on, or none if it hunts nowhere that it senses.
pub fn foreseen_catch(view: View, plan: Plan) -> Catch? {
  hunt = try plan.hunt
  place = plan.place_from(view.place)
  count = (try view.at(place)).opened_by(hunt.prey, view.body.pull(hunt.arms))
  Catch { prey: hunt.prey, count, food: count * food_in(hunt.prey, place.height) }
}

// A hunt in a place that isn't sensed is taken to find nothing.
pub fn foresee(view: View, plan: Plan, holds: Bool) -> Outcome {
  spec per_place = result.digestion.spawned * if view.tide % 6 == 0 { 3 } else { 1 }
  claim result.young.least == per_place * open_places(view, plan, holds).least
  claim result.young.most == per_place * open_places(view, plan, holds).most

  caught = if holds { foreseen_catch(view, plan) } else { none }
  meal = caught?.food else 0
  var body = copy view.body
  digestion = body.digest(meal, plan.prying(), plan.budget(view.place, body.stored() + meal, holds))
  open = open_places(view, plan, holds)
  young = Range {
    least: young_from(digestion.spawned, open.least, view.tide),
    most: young_from(digestion.spawned, open.most, view.tide),
  }

  Outcome { body, digestion, young }
}

// Counts the places that would be open to young. Any that isn't sensed may be open or choked.
fn open_places(view: View, plan: Plan, holds: Bool) -> Range {
  claim result.least
    == places.count(place => patch_after_meals(view, plan, holds, place)?.is_choked() == false)
  claim result.most == result.least + places.count(place => view.at(place) is none)

  patches = places.map(place => patch_after_meals(view, plan, holds, place))
  open = patches.count(patch => patch?.is_choked() == false)
  Range { least: open, most: open + patches.count(patch => patch is none) }
}

// The starfish eats first, and then any yearling there. Returns none if the place isn't sensed.
fn patch_after_meals(view: View, plan: Plan, holds: Bool, place: Place) -> Patch? {
  var patch = try view.at(place)
  if holds and place == plan.place_from(view.place) and plan.hunt is some(hunt) {
    _ = patch.hunt(hunt.prey, view.body.pull(hunt.arms))
  }

  if view.yearlings.placed.has(place) { patch.graze() }
  patch
}

// Unless a meal is found blind, the young that are foreseen come true, whichever way the wave goes,
// and are in doubt only by the places that aren't sensed. Nothing calls this. It's a function and
// not a lemma because it has to play the tide.
pub fn young_come_true(take game: Game, plan: Plan) -> ProofOnly<Bool> {
  require game.phase is :planning and plan.flaw(game.body, game.place) is none

  claim result

  spec before = game
  view = sense(game)
  report = game.live(plan)
  holds = report.washed_to is none
  Outcome { digestion, young, .. } = foresee(view, plan, holds)
  is_blind_meal = report.meal() > 0 and view.at(report.place) is none
  unsensed = places.count(place => view.at(place) is none)

  // The same food is spawned, and the places that are really open are within the range.
  proof beds_are_foreseen(before, plan, holds, report.caught)
  prove is_blind_meal or digestion.grown.size == report.digestion.grown.size
  prove is_blind_meal or digestion.spawned == report.digestion.spawned
  spec per_place = digestion.spawned * if view.tide % 6 == 0 { 3 } else { 1 }
  spec open = open_places(view, plan, holds)
  spec really_open = places_open_after_meals(before, report.place, report.caught)
  prove per_place >= 0
  prove open.least <= really_open <= open.most
  prove open.most == open.least + unsensed
  prove is_blind_meal or report.young == per_place * really_open
  prove young.least <= per_place * really_open <= young.most
  prove young.most - young.least == per_place * unsensed
  proof_only(
    is_blind_meal
      or (digestion.spawned == report.digestion.spawned
        and young.least <= report.young <= young.most
        and young.most - young.least == per_place * unsensed)
  )
}

proof fn beds_are_foreseen(game: Game, plan: Plan, holds: Bool, caught: Catch?) {
  view = sense(game)
  hunted = plan.place_from(game.place)

  require view.at(hunted) is none or caught == if holds { foreseen_catch(view, plan) } else { none }

  open = open_places(view, plan, holds)
  claim open.least <= places_open_after_meals(game, hunted, caught) <= open.most

  prove every place: Place {
    if patch_after_meals(view, plan, holds, place) is some(patch) {
      patch.mussels == bed_after_meals(game, hunted, caught, place)
    }
  }
}
