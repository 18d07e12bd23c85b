// Checks what the player is told before each choice against what then happens, over whole lives.
import random { Rng }
import ./game { Game, Report }
import ./helpers { between, unwrapped }
import ./place { Prey, places }
import ./plan { Hunt, Plan }
import ./players { Player }
import ./senses { sense }
import ./session { Session }
import ./side { Side }
import ./transcript { line_for }
import ./weather { Year, strike_odds }

// The last preview of a plan, and then the reply to go, with what really happened.
data Previewed { plan: Plan, preview: Text, reply: Text, report: Report, before: Game, after: Game }

// Makes the same moves in a session and in a bare game, until the life ends.
fn play_life(seed: Int, years: Year = 1) -> List<Previewed> {
  var rng = random.new(seed), session = Session.new(seed, years), game = Game.new(seed, years)
  var tides = List<Previewed>()
  whim_odds = rng.below(70) / (years * years)  // A long life takes more care.
  player = Player { minds_gulls: years > 1, regrows: rng.below(2) == 0 }
  while game.phase is :planning {
    if game.yearlings.waiting > 0 and rng.below(3) == 0 {
      _ = session.respond(settle_one(edit game, edit rng))
    }

    plan = if rng.below(100) < whim_odds {
      any_plan(game, edit rng)
    } else {
      player.choose(sense(game))
    }

    var preview = session.respond(line_for(plan).trim_suffix(", go"))
    while rng.below(3) > 0 {
      aside = session.respond(any_aside(edit game, edit rng)) catch refusal { refusal.message }
      if aside.find_bytes("Plan: ") is some(at) { preview = aside[at..] }
    }

    reply = session.respond("go")
    before = copy game
    report = game.live(plan)
    tides.push(Previewed { plan, preview, reply, report, before, after: game })

    if game.phase is :seized(seizure) {
      side = seizure.arms[rng.below(seizure.arms.size)]
      _ = session.respond("shed {side.name}")
      _ = game.shed(side)
    }
  }

  tides
}

// Places a yearling, often where its meal would open a place, and returns the line for that.
fn settle_one(edit game: Game, edit rng: Rng) -> Text {
  free = places.filter(place => not game.yearlings.placed.has(place))
  barely_choked = free.filter(place => game.whole_pool().at(place).mussels == 6)
  choices = if barely_choked.is_empty() or rng.below(2) == 0 { free } else { barely_choked }
  place = choices[rng.below(choices.size)]
  game.settle([place])
  "settle {place.name()}"
}

// Makes up a line that may come between a preview and go, and that keeps the plan.
fn any_aside(edit game: Game, edit rng: Rng) -> Text {
  if game.yearlings.waiting > 0 and rng.below(5) == 0 { return settle_one(edit game, edit rng) }
  ["look", "help", "cling", "settle a1 a1", "spawn 1, spawn 2"][rng.below(5)]
}

// Makes up a plan that's allowed, however unwise.
fn any_plan(game: Game, edit rng: Rng) -> Plan {
  loop {
    hunt = Hunt { prey: Prey.all[rng.below(4)], arms: rng.sample(Side.all, rng.between(1, 5)) }
    plan = Plan {
      destination: places[rng.below(places.size)],
      hunt: if rng.below(20) == 0 { none } else { hunt },
      regrow: Side.all.filter(side => game.body.arm(side).can_grow() and rng.below(2) == 0),
      spawn: if rng.below(6) == 0 { :all } else { :up_to(rng.below(4)) },
    }

    if plan.flaw(game.body, game.place) is none { return plan }
  }
}

// Returns the preview without the lines that begin with a condition which didn't come about.
fn Previewed.promised(self) -> Text {
  held = @report.washed_to is none
  unwrapped(@preview)
    .lines()
    .filter(line => {
      (condition, _) = line.cut(':')
      (held or not condition.contains("If you hold"))
        and (not held or not condition.contains("If you're torn off"))
        and (@report.meal() == 0 or not condition.contains("find nothing"))
    })
    .join("\n")
}

test "a preview covers what then happens, and all that it says of that is true" (seed: u32) {
  for tide in play_life(seed) {
    Previewed { plan, report, before, after, .. } = tide
    promised = tide.promised()
    if promised.contains("you'll hold") { expect report.washed_to is none }
    if promised.contains("WILL be torn") { expect report.washed_to is not none }

    odds = before.whole_weather().gull.map(gull => Int(strike_odds(gull, after.place))) else 0
    expect promised.count("Gull risk") == 1
    expect promised.contains("Gull risk: {odds}%") or promised.contains("Gull risk: unknown")

    // Only a meal that's found blind can't be foreseen.
    is_foreseen = report.meal() == 0 or not promised.contains("at whatever")
    uses = between(unwrapped(tide.reply), "Food: ", ".") else panic("the food wasn't reported")
    expect promised.count("leaving") == if is_foreseen { 1 } else { 0 }
    young = between(promised, "to spawn (", ")").map(count => " ({count})") else ""
    uses_with_young = uses.replace("to spawn", "to spawn{young}")
    expect promised.contains(": {uses_with_young}, leaving {after.body.stored()}.") == is_foreseen
    if not promised.contains("at whatever") and report.caught is some(caught) {
      expect promised.contains("to open {caught.count} ")
        and promised.contains(" for {caught.food} food")
    }

    unpaid = plan.regrow.filter(side => is_foreseen and not report.digestion.grown.has(side))
    named = between(promised, "enough to regrow arm", ".") else ""
    expect Side.all.filter(side => named.contains(side.name)) == unpaid
  }
}

// Reads "150" or "120-150" as the least and the most that it allows.
fn bounds(count: Str) -> (Int, Int) {
  plain = count.replace(",", "")
  (least, most) = plain.cut('-')
  (some(low), some(high)) = (least.to_int(), (most else least).to_int()) else {
    panic("not a count: {count}")
  }

  (low, high)
}

test "a preview's young come true, and are in doubt only by the places that aren't sensed" (
  seed: u32,
  years: Year,
) {
  for tide in play_life(seed, years) {
    Previewed { report, before, .. } = tide
    promised = tide.promised()
    is_foreseen = report.meal() == 0 or not promised.contains("at whatever")
    is_counted = is_foreseen and report.digestion.spawned > 0
    expect promised.count("young") == if is_counted { 1 } else { 0 }
    if not is_counted { continue }

    (least, most) = bounds(between(promised, "to spawn (", " young)") else panic("no count"))
    unsensed = places.count(place => sense(before).at(place) is none)
    per_place = report.digestion.spawned * if before.tide % 6 == 0 { 3 } else { 1 }
    expect least <= report.young <= most and most - least == unsensed * per_place
  }
}

test "long lives spawn as a yearling opens a place, both sensed and not" {
  tides = List.filled_by(20, seed => play_life(seed, 3)).flat_map(life => life)
  for is_sensed in [true, false] {
    expect tides.any(tide => {
      tide.promised().contains("young") and tide.before.yearlings.placed.any(place => {
        tide.before.whole_pool().at(place).mussels == 6
          and (sense(tide.before).at(place) is not none) == is_sensed
      })
    })
  }
}

test "these lives meet each kind of preview, both holding on and torn off" {
  tides = List.filled_by(60, seed => play_life(seed)).flat_map(life => life)
  for phrase in ["MAY be torn", "at whatever", "WITHERS", "enough to regrow", "risk: unknown"] {
    for held in [true, false] {
      expect tides.any(tide => {
        tide.promised().contains(phrase) and (tide.report.washed_to is none) == held
      })
    }
  }
}

test "a preview warns of death exactly when the tide kills" (seed: u32) {
  for tide in play_life(seed) {
    has_died = tide.after.phase is :over(ending) and ending != :survived

    // A meal that's found blind may be too small, and then the warning was for finding nothing.
    if tide.report.meal() > 0 and tide.promised().contains("at whatever") {
      expect tide.preview.contains("DIE") or not has_died
    } else {
      expect tide.promised().contains("DIE") == has_died
    }
  }
}
