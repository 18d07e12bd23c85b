// What a plan would come to, worked out from just what the starfish senses.
import ./body { Body, Digestion }
import ./game { Catch }
import ./place { food_in }
import ./plan { Plan }
import ./senses { View }

// One way that a tide may go. `body` is as it would be before any gull.
pub data Outcome { body: Body, digestion: Digestion }

// Returns what the starfish would catch if it held on, or none if it hunts nowhere that it senses.
pub fn foreseen_catch(view: View, plan: Plan) -> Catch? {
  hunt = try plan.hunt
  place = plan.place_from(view.place)
  count = (try view.at(place)).opened_by(hunt.prey, view.body.pull(hunt.arms))
  Catch { prey: hunt.prey, count, food: count * food_in(hunt.prey, place.height) }
}

// A hunt in a place that isn't sensed is taken to find nothing.
pub fn foresee(view: View, plan: Plan, holds: Bool) -> Outcome {
  caught = if holds { foreseen_catch(view, plan) } else { none }
  meal = caught?.food else 0
  var body = copy view.body
  digestion = body.digest(meal, plan.prying(), plan.budget(view.place, body.stored() + meal, holds))
  Outcome { body, digestion }
}
