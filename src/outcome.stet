// What a plan would come to, worked out from just what the starfish senses.
import ./body { Body, Digestion }
import ./game { Catch, young_from }
import ./place { Place, food_in, places }
import ./plan { Plan }
import ./pool { Patch }
import ./senses { Range, View }

// One way that a tide may go. `body` is as it would be before any gull.
pub data Outcome { body: Body, digestion: Digestion, young: Range }

// Returns what the starfish would catch if it held on, or none if it hunts nowhere that it senses.
pub fn foreseen_catch(view: View, plan: Plan) -> Catch? {
  hunt = try plan.hunt
  place = plan.place_from(view.place)
  count = (try view.at(place)).opened_by(hunt.prey, view.body.pull(hunt.arms))
  Catch { prey: hunt.prey, count, food: count * food_in(hunt.prey, place.height) }
}

// A hunt in a place that isn't sensed is taken to find nothing.
pub fn foresee(view: View, plan: Plan, holds: Bool) -> Outcome {
  caught = if holds { foreseen_catch(view, plan) } else { none }
  meal = caught?.food else 0
  var body = copy view.body
  digestion = body.digest(meal, plan.prying(), plan.budget(view.place, body.stored() + meal, holds))
  open = open_places(view, plan, holds)
  young = Range {
    least: young_from(digestion.spawned, open.least, view.tide),
    most: young_from(digestion.spawned, open.most, view.tide),
  }

  Outcome { body, digestion, young }
}

// Counts the places that would be open to young. Any that isn't sensed may be open or choked.
fn open_places(view: View, plan: Plan, holds: Bool) -> Range {
  patches = places.map(place => patch_after_meals(view, plan, holds, place))
  open = patches.count(patch => patch?.is_choked() == false)
  Range { least: open, most: open + patches.count(patch => patch is none) }
}

// The starfish eats first, and then any yearling there. Returns none if the place isn't sensed.
fn patch_after_meals(view: View, plan: Plan, holds: Bool, place: Place) -> Patch? {
  var patch = try view.at(place)
  if holds and place == plan.place_from(view.place) and plan.hunt is some(hunt) {
    _ = patch.hunt(hunt.prey, view.body.pull(hunt.arms))
  }

  if view.yearlings.placed.has(place) { patch.graze() }
  patch
}
