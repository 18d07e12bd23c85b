// Checks what the player is told before each choice against what then happens, over whole lives.
import ./helpers { between, unwrapped }
import ./place { places }
import ./random_life { Previewed, Style, play_life }
import ./senses { sense }
import ./side { Side }
import ./weather { Year, strike_odds }

// Returns the preview without the lines that begin with a condition which didn't come about.
fn promised_for(tide: Previewed) -> Text {
  held = tide.report.washed_to is none
  unwrapped(tide.preview)
    .lines()
    .filter(line => {
      (condition, _) = line.cut(':')
      (held or not condition.contains("If you hold"))
        and (not held or not condition.contains("If you're torn off"))
        and (tide.report.meal() == 0 or not condition.contains("find nothing"))
    })
    .join("\n")
}

test "a preview covers what then happens, and all that it says of that is true" (seed: u32) {
  for tide in play_life(each(Style.all), seed).previewed {
    Previewed { plan, report, before, after, .. } = tide
    promised = promised_for(tide)
    if promised.contains("you'll hold") { expect report.washed_to is none }
    if promised.contains("WILL be torn") { expect report.washed_to is not none }
    expect tide.reply.contains(if report.washed_to is none { "holds." } else { "tears off" })

    odds = before.whole_weather().gull.map(gull => Int(strike_odds(gull, after.place))) else 0
    expect promised.count("Gull risk") == 1
    expect promised.contains("Gull risk: {odds}%") or promised.contains("Gull risk: unknown")
    if tide.reply.contains("GULL") { expect not promised.contains(" 0%") }

    // Only a meal that's found blind can't be foreseen.
    is_foreseen = report.meal() == 0 or not promised.contains("at whatever")
    uses = between(unwrapped(tide.reply), "Food: ", ".") else panic("the food wasn't reported")
    expect promised.count("leaving") == if is_foreseen { 1 } else { 0 }
    young = between(promised, "to spawn (", ")").map(count => " ({count})") else ""
    uses_with_young = uses.replace("to spawn", "to spawn{young}")
    expect promised.contains(": {uses_with_young}, leaving {after.body.stored()}.") == is_foreseen
    if not promised.contains("at whatever") and report.caught is some(caught) {
      expect promised.contains("to open {caught.count} ")
        and promised.contains(" for {caught.food} food")
    }

    unpaid = plan.regrow.filter(side => is_foreseen and not report.digestion.grown.has(side))
    named = between(promised, "enough to regrow arm", ".") else ""
    expect Side.all.filter(side => named.contains(side.name)) == unpaid
  }
}

// Reads "150" or "120-150" as the least and the most that it allows.
fn bounds(count: Str) -> (Int, Int) {
  plain = count.replace(",", "")
  (least, most) = plain.cut('-')
  (some(low), some(high)) = (least.to_int(), (most else least).to_int()) else {
    panic("not a count: {count}")
  }

  (low, high)
}

test "a preview's young come true, and are in doubt only by the places that aren't sensed" (
  seed: u32,
  years: Year,
) {
  for tide in play_life(each(Style.all), seed, years).previewed {
    Previewed { report, before, .. } = tide
    promised = promised_for(tide)
    is_foreseen = report.meal() == 0 or not promised.contains("at whatever")
    is_counted = is_foreseen and report.digestion.spawned > 0
    expect promised.count("young") == if is_counted { 1 } else { 0 }
    if not is_counted { continue }

    (least, most) = bounds(between(promised, "to spawn (", " young)") else panic("no count"))
    unsensed = places.count(place => sense(before).at(place) is none)
    per_place = report.digestion.spawned * if before.tide % 6 == 0 { 3 } else { 1 }
    expect least <= report.young <= most and most - least == unsensed * per_place
  }
}

test "long lives spawn as a yearling opens a place, both sensed and not" {
  tides =
    List.filled_by(20, seed => play_life(:whimsical, seed, 3)).flat_map(life => life.previewed)
  for is_sensed in [true, false] {
    expect tides.any(tide => {
      promised_for(tide).contains("young") and tide.before.yearlings.placed.any(place => {
        tide.before.whole_pool().at(place).mussels == 6
          and (sense(tide.before).at(place) is not none) == is_sensed
      })
    })
  }
}

test "these lives meet each kind of preview, both holding on and torn off" {
  tides = List.filled_by(60, seed => play_life(:whimsical, seed)).flat_map(life => life.previewed)
  for phrase in ["MAY be torn", "at whatever", "WITHERS", "enough to regrow", "risk: unknown"] {
    for held in [true, false] {
      expect tides.any(tide => {
        promised_for(tide).contains(phrase) and (tide.report.washed_to is none) == held
      })
    }
  }
}

test "a preview warns of death exactly when the tide kills" (seed: u32) {
  for tide in play_life(each(Style.all), seed).previewed {
    has_died = tide.after.phase is :over(ending) and ending != :survived

    // A meal that's found blind may be too small, and then the warning was for finding nothing.
    if tide.report.meal() > 0 and promised_for(tide).contains("at whatever") {
      expect tide.preview.contains("DIE") or not has_died
    } else {
      expect promised_for(tide).contains("DIE") == has_died
    }
  }
}
