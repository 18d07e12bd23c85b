import ./helpers { refusal, say, session_after }
import ./place { Height, Prey, food_in }

// In this year, the first tide's gull catches a starfish at c1 by arms b and a.
const gull_seed = 1

test "orders build up a plan, and go carries it out" {
  var session = Session.new(1)
  expect session.respond("crawl c3").starts_with("Plan: crawl to c3.")
  expect session.respond("pry clams abc")
    .starts_with("Plan: crawl to c3, and pry with arms a, b, c")
  expect session.game.tide == 1
  expect session.respond("go").contains("You pry open 1 clam")
  expect session.game.tide == 2 and session.plan == Plan {}
}

test "a refused line leaves the plan and the tide as they were" {
  var session = Session.new(1)
  _ = session.respond("pry limpets a")
  before = copy session
  expect refusal(edit session, "spawn 3, crawl a1, go") == "a1 is too far. You can crawl 2 steps."
  expect refusal(edit session, "crawl c1, go") == "No limpets live at c1, which is on the rim."
  expect refusal(edit session, "crawl c3, pry clam a b")
    == "A clam takes a pull of 12, and that's only 10."
  expect refusal(edit session, "regrow a") == "Arm a can't grow any longer."
  expect refusal(edit session, each("shed a", "cling")) == "No gull has hold of you."
  expect session.plan == before.plan and session.game.tide == 1
}

const pry_twice = "Give one pry order to a line, with all its arms, as in: pry mussels a b"
const regrow_twice = "Give one regrow order to a line, with all its arms, as in: regrow b c"

test "a line with two orders of one kind is refused, and costs nothing" {
  var session = Session.new(1)
  preview = session.respond("spawn 5")
  expect refusal(edit session, "pry limpets a, pry limpets b, go") == pry_twice
  expect refusal(edit session, "crawl b2, c a2") == "Give one crawl order to a line."
  expect refusal(edit session, "spawn 3, pry limpets a, spawn 3")
    == "Give one spawn order to a line."
  expect session.game.tide == 1 and session.respond("") == preview
  expect preview.starts_with("Plan: stay at c2.\n") and preview.contains("(75 young)")
}

test "a line is told of its first mistake" {
  var session = Session.new(1)
  expect refusal(edit session, "spawn 1, spawn 2, dance") == "Give one spawn order to a line."
  expect refusal(edit session, "dance, spawn 1, spawn 2")
    == "That isn't a command. Type help for the list."
}

test "an order is replaced on a later line, or after clear" {
  var session = Session.new(1)
  _ = session.respond("pry limpets a")
  expect session.respond("pry limpets b").contains("pry with arm b to open 1 limpet for 3 food")
  expect session.respond("pry limpets a, clear, pry limpets a b, go").contains("in: 9 food.")
}

test "two arms regrow by one order, and not by two" {
  var session = Session.new(gull_seed)
  for line in [
    "crawl c1, pry mussels a b, go",
    "shed b",
    "regrow b, spawn 5, go",
    "crawl b1, pry mussels a c, go",
    "shed c",
  ] {
    _ = session.respond(line)
  }

  expect refusal(edit session, "regrow b, regrow c, go") == regrow_twice and session.game.tide == 4
  expect session.respond("regrow b c, go").contains("6 to regrow arms b, c")
}

test "a comma between arms gets advice on spaces, and c with a place is still a crawl" {
  var session = Session.new(1)
  advice = "Arms are separated by spaces, not commas, as in:"
  expect refusal(edit session, each("pry mussels a, b", "pry mussels a, c"))
    == "{advice} pry mussels a c"
  expect refusal(edit session, "regrow a, c, go") == "{advice} regrow a c"
  expect session.respond("pry mussels a, c b2")
    .starts_with("Plan: crawl to b2, and pry with arm a to open 1 mussel for 4 food.\n")
}

test "a gull has to be answered, with one of the arms that it holds" {
  var session = Session.new(gull_seed)
  expect session.respond("crawl c1, go").contains("a GULL has you by arms b, a!")
  expect refusal(edit session, "go") == "The gull won't wait. Shed an arm, or cling."
  expect refusal(edit session, "shed d") == "The gull has you by arms b, a."
  expect session.respond("look").contains("a GULL has you")
  expect session.respond("shed b").starts_with("You let go of arm b.")
  expect refusal(edit session, "pry mussels b") == "Arm b is gone, so it can't pry."
}

test "the diary records a shed arm, and its last page accounts for the food" {
  var session = Session.new(gull_seed)
  for line in ["crawl c1, pry mussels ab, go", "shed b", "crawl c2, regrow b, spawn 2, go"] {
    _ = session.respond(line)
  }

  diary = session.respond("diary")
  expect diary.contains("Tide  1  a5 b0 c5 d5 e5  Shed arm b to a gull, with 5 food in it.\n")
  expect diary.contains("Tide  2  a5 b1 c5 d5 e5  A bud shows where arm b was.\n")
  expect session.respond("quit")
    .contains("Of 27 food eaten, 6 went to living, 3 to regrowth and 2 to young.\nGulls took 5,")
}

test "the diary notes an arm that withers and is made whole, and quit gives the young" {
  moves = ["crawl c3, spawn all, go", "go", "pry clams b c d, regrow a, go"]
  var session = session_after(moves, seed: 1)
  diary = session.respond("diary")
  expect diary.contains("Tide  2  a4 b5 c5 d5 e5  Went hungry, and withered.\n")
  expect diary.contains("Tide  3  a5 b5 c5 d5 e5  Arm a is whole again.\n")
  expect session.respond("quit")
    .ends_with("\nYou leave the starfish to its pool. Young settled: 180.\n")
}

test "a hunt for prey that's all been eaten is allowed, and finds none" {
  var session = session_after(["crawl c3, pry clams a b c, go"], seed: 1)
  expect say(edit session, "pry clams a b c").contains("to open 0 clams for 0 food")
  reply = session.respond("go")
  expect reply.contains("You feel about for clams, and find none.\n")
    and reply.contains("Food 23/50")
}

test "a starfish that pries with every arm is torn off, and pays for its healing" {
  var session = Session.new(1)
  reply = session.respond("crawl c1, pry mussels a b c d e, go")
  expect reply.contains("Food 9/50")
  expect reply.lines()[..3] == [
    "A wave of 6 breaks over c1, and tears off your grip of 0.",
    "You tumble to c3 with nothing, and healing takes 3 more food.",
    "Food: 6 to live.",
  ]
}

test "clinging and losing ends the life on that tide, with its food still in its arms" {
  var session = session_after(["crawl c1, pry mussels a b, go"], seed: 25)
  page = session.respond("cling")
  expect page.starts_with("You cling, but the gull is stronger.\n")
  expect page.contains("The last page, at tide 1.\n")
  expect page.lines().last_items(4) == [
    "Of 27 food eaten, 3 went to living, 0 to regrowth and 0 to young.",
    "Gulls took 0, 0 was wasted, and 24 is left in the arms.",
    "",
    "You have been eaten. Young settled: 0.",
  ]
}

test "a first letter will do for look, diary and help" {
  word = each("look", "diary", "help")
  var session = session_after(["go"], seed: 2)
  expect session.respond(word[..1]) == session.respond(word)
}

test "the help gives each prey's real pull and food" {
  var session = Session.new(1)
  words = session.respond("help").words().list().join(" ")
  for height in Height.all {
    prey = height.resident
    expect words.contains("{prey.name} {prey.pull} {food_in(prey, height)}, on the {height.name}")
  }

  meals = Height.all.map(height => "{food_in(:mussel, height)} {height.name}")
  expect words.contains("mussel {Prey.mussel.pull} {meals.join(", ")}")
}

test "the introduction and the help explain years, yearlings and saving, and fit the screen" {
  (years, span) = each((1, "with a year to"), (5, "with 5 years to"))
  var session = Session.new(1, years)
  expect session.opening().contains(span) and session.respond("help") == help.utf8_lossy()
  for text in [session.opening(), session.respond("help")] {
    expect ["--years", "yearlings", "--save FILE"].all(word => text.contains(word))
    expect text.lines().all(line => line.size < 80)
  }
}

test "the help says that a preview counts the young" {
  var session = Session.new(1)
  expect session.respond("help").contains("A preview counts them, as a range if")
}

test "the help says what comes of two orders of one kind" {
  var session = Session.new(1)
  expect session.respond("help").contains("A line with two orders of one kind is refused")
  expect session.respond("help").contains("An order on a later line replaces the earlier one")
}

// Returns a starfish at c1 with 4 food and no arm b, under a gull from side c.
fn lean_session() -> Session {
  session_after(["crawl c1, pry mussels ab, go", "shed b", "spawn 13, go"], gull_seed)
}

test "a starfish that's sure to be torn off is shown the hunger and the gull on the floor" {
  var session = lean_session()
  preview = session.respond("pry mussels acde, regrow b")
  expect preview.contains("you WILL be torn off")
  expect session.respond("go").contains("WITHERS") and preview.contains("WITHERS")
  expect preview.contains("20%") and not preview.contains("70%")
}

test "a preview doesn't rule out regrowth that a blind hunt may pay for" {
  var session = lean_session()
  preview = say(edit session, "crawl b1, pry mussels a, regrow b")
  expect session.respond("go").contains("3 to regrow arm b")
  expect preview.lines()[2..] == [
    "  If you hold: you eat what you find. Gull risk: 45%.",
    "  If you hold but find nothing: 3 to live, leaving 1. Not enough to regrow arm b.",
    "Add or change an order, or say go.",
  ]
}

test "shedding the last arm isn't offered as an escape" {
  var session = Session.new(940)
  _ = session.respond("crawl c1, go")
  for arm in ["b", "a", "d", "c"] {
    _ = session.respond("shed {arm}")
    _ = session.respond("go")
  }

  offer = session.respond("look")
  expect session.respond("shed e").contains("you wash out to sea")
  expect not offer.contains("Escape") and not offer.contains("regrow") and offer.contains("DIE")
}

test "the preview of a third hungry tide says that it kills" {
  var session = Session.new(1)
  for line in ["crawl c3, spawn all, go", "go", "go"] { _ = session.respond(line) }
  preview = session.respond("")
  expect session.respond("go").contains("You have starved") and preview.contains("DIE")
}

test "quitting with a save file stops the conversation, but doesn't end the life" {
  var session = Session.new(1, has_save_file: true)
  expect session.respond("quit") == "" and not session.awaits_line()
  expect session.closing_hint() is none and not session.diary.text.contains("The last page")
}
