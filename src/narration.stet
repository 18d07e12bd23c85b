// Puts plans, refusals and events into words.
import ./body { Digestion, regrowth_cost }
import ./game { Report, Seizure, death }
import ./outcome { Outcome, foresee, foreseen_catch }
import ./place { Place, Prey }
import ./plan { Flaw, Plan, bruising_cost }
import ./screen { range_text }
import ./senses { Range, View }
import ./side { Side }
import ./yearlings { Obstacle }

pub fn arm_names(sides: [Side]) -> Text {
  "{if sides.size == 1 { "arm" } else { "arms" }} {sides.map(side => side.name).join(", ")}"
}

fn prey_count(prey: Prey, count: Int) -> Text { count.with_noun(prey.name, prey.plural) }

pub fn flaw_text(flaw: Flaw) -> Text {
  match flaw {
    :too_far(place, range) =>
      "{place.name()} is too far. You can crawl {range.with_noun("step", "steps")}."
    :missing_arm(side) => "Arm {side.name} is gone, so it can't pry."
    :wrong_height(prey, place) =>
      "No {prey.plural} live at {place.name()}, which is on the {place.height.name}."
    :too_weak(prey, pull) => "A {prey.name} takes a pull of {prey.pull}, and that's only {pull}."
    :fully_grown(side) => "Arm {side.name} can't grow any longer."
  }
}

pub fn obstacle_text(obstacle: Obstacle) -> Text {
  match obstacle {
    :named_twice(place) => "You named {place.name()} twice, and a place holds one yearling."
    :taken(place) => "There's a yearling at {place.name()} already."
    :too_few(0) => "You have no yearlings waiting."
    :too_few(waiting) => "You have only {waiting.with_noun("yearling", "yearlings")} waiting."
  }
}

pub fn settling_text(chosen: [Place]) -> Text {
  who = if chosen.size == 1 { "A yearling has" } else { "Yearlings have" }
  "{who} settled at {chosen.map(place => place.name()).join(", ")}."
}

// Says what a plan without flaws would come to, as far as the starfish can tell.
pub fn preview(view: View, plan: Plan) -> Text {
  place = plan.place_from(view.place)
  var text = "Plan: {if place == view.place { "stay at" } else { "crawl to" }} {place.name()}"
  if plan.hunt is some(hunt) {
    text.add(", and pry with {arm_names(hunt.arms)}")
    if foreseen_catch(view, plan) is some(caught) {
      text.add(" to open {prey_count(caught.prey, caught.count)} for {caught.food} food")
    } else {
      text.add(" at whatever {hunt.prey.plural} are there")
    }
  }

  "{text}.\n{outcomes(view, plan)}"
}

// Says what would follow from each way that the wave may go.
fn outcomes(view: View, plan: Plan) -> Text {
  place = plan.place_from(view.place)
  grip = view.body.grip(plan.prying())
  wave = view.wave_at(place)
  verdict = if grip >= wave.most {
    "you'll hold"
  } else if grip >= wave.least {
    "you MAY be torn off"
  } else {
    "you WILL be torn off"
  }

  var text = "  Grip {grip} against a wave of {range_text(wave)}: {verdict}.\n"
  if grip >= wave.least {
    uses = spending(view, plan, holds: true)
    if plan.hunt is not none and view.at(place) is none {
      text.add("  If you hold: you eat what you find. {gull_risk(view, place)}\n")
      text.add("  If you hold but find nothing: {uses}\n")
    } else {
      text.add("  If you hold: {uses} {gull_risk(view, place)}\n")
    }
  }

  if grip < wave.most {
    uses = spending(view, plan, holds: false)
    text.add("  If you're torn off: {uses} {gull_risk(view, place.landing())}\n")
  }

  text
}

fn gull_risk(view: View, place: Place) -> Text {
  "Gull risk: {view.gull_odds_at(place).map(odds => "{odds}%") else "unknown"}."
}

fn spending(view: View, plan: Plan, holds: Bool) -> Text {
  Outcome { body, digestion, young } = foresee(view, plan, holds)
  var text = "{digestion_text(digestion, young)}, leaving {body.stored()}."
  if digestion.went_hungry and death(body, view.hungry_tides + 1) is not none {
    text.add(" You DIE.")
  }

  unpaid = plan.regrow.filter(side => not digestion.grown.has(side))
  if not unpaid.is_empty() { text.add(" Not enough to regrow {arm_names(unpaid)}.") }
  text
}

// A preview gives the young here. A report has a sentence of its own for them.
fn digestion_text(digestion: Digestion, young: Range? = none) -> Text {
  if digestion.went_hungry { return "too little food to live on, so an arm WITHERS" }
  var uses: List<Text> = ["{digestion.lived} to live"]
  if not digestion.grown.is_empty() {
    uses.push("{regrowth_cost * digestion.grown.size} to regrow {arm_names(digestion.grown)}")
  }

  if digestion.spawned > 0 {
    aside = if young is some(range) { " ({young_text(range)})" } else { "" }
    uses.push("{digestion.spawned} to spawn{aside}")
  }

  if digestion.wasted > 0 { uses.push("{digestion.wasted} wasted for lack of room") }
  uses.join(", ")
}

fn young_text(young: Range) -> Text {
  if young.least == young.most { return "{young.least.with_commas()} young" }
  "{young.least.with_commas()}-{young.most.with_commas()} young"
}

pub fn report_text(report: Report) -> Text {
  var text = "A wave of {report.wave} breaks over {report.place.name()}"
  if report.washed_to is some(place) {
    text.add(", and tears off your grip of {report.grip}.\n")
    text.add(
      "You tumble to {place.name()} with nothing, and healing takes {bruising_cost} more food.\n"
    )
  } else {
    text.add(". Your grip of {report.grip} holds.\n")
  }

  if report.caught is some(caught) {
    text.add(
      if caught.count == 0 {
        "You feel about for {caught.prey.plural}, and find none.\n"
      } else {
        "You pry open {prey_count(caught.prey, caught.count)}, and slide your stomach in: {caught.food} food.\n"
      }
    )
  }

  text.add("Food: {digestion_text(report.digestion)}.\n")
  if report.digestion.spawned > 0 {
    find = if report.young == 1 { "finds" } else { "find" }
    text.add(
      "Your spawn clouds the water, and {report.young.with_commas()} young {find} room to settle.\n"
    )
  }

  text
}

pub fn seizure_text(view: View, seizure: Seizure) -> Text {
  var text = "The water drops, and a GULL has you by {arm_names(seizure.arms)}!\n"
  for side in seizure.arms {
    text.add("  shed {side.name}   {price_of_shedding(view, side)}\n")
  }

  text + "  cling    The gull gives up {seizure.cling_odds}% of the time. If not, you're eaten.\n"
}

fn price_of_shedding(view: View, side: Side) -> Text {
  arm = view.body.arm(side)
  if arm.length == view.body.size() { return "It's your last arm, and without it you DIE." }
  future = if arm.limit == 1 { "never regrow" } else { "regrow only to {arm.limit - 1}" }
  "Escape, and lose length {arm.length} and {arm.food} food. It will {future}."
}
