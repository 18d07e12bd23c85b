// The young that previews give, read as a player would read them.
import ./helpers { say, session_after }
import ./moves { first_year, to_second_moon }
import ./save
import ./session { Session }

fn after_lines(count: Size) -> Session { session_after(first_year.lines()[..count], seed: 1) }
fn at_second_moon() -> Session { session_after(to_second_moon.lines(), seed: 7, years: 5) }

test "a preview counts the food that's really left to spawn" {
  var session = Session.new(1)
  expect say(edit session, "spawn 100").contains(" 13 to spawn (195 young),")
  expect say(edit session, "spawn 5").contains(" 5 to spawn (75 young),")
  expect say(edit session, "go")
    .contains("Food: 2 to live, 5 to spawn.\nYour spawn clouds the water, and 75 young find room")
}

test "a meal adds to the young, once there's an order to spawn" {
  var session = Session.new(1)
  expect not say(edit session, "pry limpets a b").contains("young")
  expect say(edit session, "spawn all").contains(" 22 to spawn (330 young),")
}

test "living and regrowth are paid for before the young" {
  var session = after_lines(8)
  expect not say(edit session, "spawn 5").contains("young")
  expect say(edit session, "crawl a3, pry clams abc, regrow b, spawn all")
    .contains(" 9 to spawn (126 young),")
}

test "holding on and being torn off each have their own food and beds" {
  var session = after_lines(10)
  for (line, if_held, if_torn) in [
    ("crawl e1, pry mussels cde, spawn 10", "(150 young)", "(140 young)"),
    ("spawn all", "(480 young)", "(154 young)"),
  ] {
    (held, some(torn)) = say(edit session, line).cut_text("If you're torn off") else panic("safe")
    expect held.contains(if_held) and torn.contains(if_torn)
  }

  report = say(edit session, "go")
  expect report.contains("tears off") and report.contains(" 154 young find room")
}

test "a bed stays choked if other prey is eaten there, or the hunt is sure to fail" {
  var session = after_lines(10)
  barnacles = say(edit session, "crawl e1, pry barnacles c, spawn 10")
  expect barnacles.contains("If you hold: 3 to live, 10 to spawn (140 young),")

  doomed = say(edit session, "crawl e1, pry mussels abcde, spawn 10")
  expect doomed.contains("10 to spawn (140 young),") and not doomed.contains("If you hold")
}

test "the moon triples a preview's young" {
  var session = after_lines(13)
  expect say(edit session, "crawl d3, pry clams abc, spawn 44").contains("(1,716 young)")
}

test "a yearling adds to a preview's young only if its meal opens the place" {
  var session = at_second_moon()
  expect say(edit session, "spawn 10").contains("(240 young)")
  _ = session.respond("settle b1")
  expect say(edit session, "").contains("(240 young)")
  _ = session.respond("settle b2")
  expect say(edit session, "").contains("(270 young)")
  expect say(edit session, "go").contains(" 270 young find room")
}

test "settling ends with the plan's new preview, as an empty line gives it" {
  var session = at_second_moon()
  expect say(edit session, "spawn 10").contains("(240 young)")
  for (place, young) in [("b1", 240), ("b2", 270)] {
    reply = session.respond("settle {place}")
    screen = session.respond("look")
    expect reply == "A yearling has settled at {place}.\n\n{screen}\n{session.respond("")}"
    expect reply.contains("({young} young)")
  }

  expect say(edit session, "go").contains(" 270 young find room")
}

test "settling shows no preview while there's no plan" {
  var session = at_second_moon()
  for line in each("", "look", "spawn 10\nclear", "spawn 0").split('\n') {
    _ = session.respond(line)
  }

  expect session.respond("settle b1 b2")
    == "Yearlings have settled at b1, b2.\n\n{session.respond("look")}"
}

test "previews leave the life as it was, however many are asked for" {
  var session = after_lines(10)
  before = save.encode(session.to_save())
  for _ in 0..20 { _ = session.respond("crawl e1, pry mussels cde, spawn all") }
  expect save.encode(session.to_save()) == before
}
