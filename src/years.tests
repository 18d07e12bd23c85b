// Lives of several years, read as a player would read them.
import ./helpers { beds_drawn_in, refusal, session_after }
import ./moves { first_year, five_years }
import ./session { Session }
import ./weather { Year }

// Returns the reply to the last line. Any gull that's left waiting gets the first arm it offers.
fn play(edit session: Session, lines: Str) -> Text {
  var reply = ""
  for line in lines.lines() { reply = session.respond(line) }
  (_, some(offer)) = reply.cut_text("\n  shed ") else return reply
  reply + session.respond("shed {offer[..1]}")
}

fn after_first_year(years: Year = 2) -> Session {
  session_after(first_year.lines(), seed: 1, years)
}

// Returns the beds on side b, which is every fifth from the second.
fn side_b(beds: [Text]) -> List<Text> { beds.chunks(5).map(row => row[1]) }

test "the first year leads to a second summer, with the same body and the same blind side" {
  var session = Session.new(1, years: 2)
  screen = play(edit session, first_year)
  expect session.awaits_line() and not screen.contains("last page")
  for text in [
    "Year 1 has left 4,806 young, and a new summer begins.",
    "~~~ Tide 1 of 36, summer, year 2 of 2, moon in 5 tides ~",
    "You're at e2.",
    "Young 4,806\n",
    "4 yearlings waiting",
    " a   4/4     4/8 ",
    " b   0/3     0/0 ",
    " c   5/5     10/10\n",
    " d   5/5     7/10\n",
    " e   5/5     0/10\n",
  ] {
    expect screen.contains(text)
  }

  diary = session.respond("diary")
  (_, some(spring)) = diary.cut_text("The end of spring.") else panic("no sketch of spring")
  expect side_b(beds_drawn_in(screen)) == ["????????", "????????", "????????"]
  expect beds_drawn_in(spring) == beds_drawn_in(screen)
}

test "a life of one year ends after the same moves, and names no year" {
  var session = Session.new(1)
  page = play(edit session, first_year)
  expect not session.awaits_line() and page.contains("The last page, at tide 36.")
  expect page.ends_with("you're still on the rock. Young settled: 4,806.\n")
  expect not page.lower_ascii().contains("year 1")
}

test "the diary names each year and gives its young, even if it's cut short" {
  var session = after_first_year(3)
  page = play(edit session, "spawn 1, go\nquit")
  expect page.lines().filter(line => line.lower_ascii().contains("year")) == [
    "YEAR 1 OF 3",
    "Year 1 left 4,806 young.",
    "YEAR 2 OF 3",
    "Year 2 left 6 young.",
    "The last page, at tide 2 of year 2.",
  ]

  expect page.contains("YEAR 2 OF 3\n\nTide  1  ") and page.ends_with("Young settled: 4,812.\n")
}

test "each of five years has its own young, and the life has them all" {
  var session = Session.new(7, years: 5)
  page = play(edit session, five_years)
  expect page.ends_with("Young settled: 28,358.\n")
  expect page.lines().filter(line => line.starts_with("Year ")) == [
    "Year 1 left 8,713 young.",
    "Year 2 left 6,310 young.",
    "Year 3 left 5,091 young.",
    "Year 4 left 5,507 young.",
    "Year 5 left 2,737 young.",
  ]
}

test "a settle line is refused as a whole" {
  var session = after_first_year()
  usage = "On a line of its own, name places from a1 to e3, as in: settle a2 b2"
  expect refusal(edit session, "settle") == usage and refusal(edit session, "settle a2 f1") == usage
  expect refusal(edit session, "settle a2 a2")
    == "You named a2 twice, and a place holds one yearling."
  expect refusal(edit session, "settle a1 b1 c1 d1 e1") == "You have only 4 yearlings waiting."
  expect session.respond("look").contains("4 yearlings waiting")

  expect session.respond("settle a2").starts_with("A yearling has settled at a2.\n")
  expect refusal(edit session, "settle b2 a2") == "There's a yearling at a2 already."
  screen = session.respond("look")
  expect screen.contains("3 yearlings waiting") and screen.count("*") == 1
}

test "nobody settles in the first year" {
  var session = Session.new(1, years: each(1, 2))
  expect refusal(edit session, "settle a2") == "You have no yearlings waiting."
}

test "nobody settles while a gull has hold" {
  var session = after_first_year()
  _ = session.respond("crawl e1, pry mussels c, go")
  while not session.respond("look").contains("GULL") { _ = session.respond("pry mussels c, go") }
  expect refusal(edit session, "settle a2") == "The gull won't wait. Shed an arm, or cling."
}

test "yearlings clear room for the young, and feed nobody else" {
  var session = after_first_year()
  screen = session.respond("settle a2 b2 d3 e2")
  expect screen.count("*") == 4 and screen.contains("???????? *") and screen.contains("Tide 1 of")
  expect play(edit session, "spawn 5, go").contains(" 30 young find room")
  expect play(edit session, "spawn 5, go").contains(" 35 young find room")

  diary = session.respond("quit")
  expect diary.contains("Tide  1  a4 b0 c5 d5 e5  Yearlings have settled at a2, b2, d3, e2.\n")
  expect diary.contains("Of 348 food eaten") and diary.ends_with("Young settled: 4,871.\n")
  expect beds_drawn_in(diary).last_items(15).map(bed => 8 - bed.count("."))
    == [8, 8, 8, 8, 8, 5, 6, 8, 8, 3, 1, 3, 4, 3, 0]
}

test "settling keeps the plan, and a yearling's thin bed stays as it is" {
  var session = after_first_year()
  expect play(edit session, "pry mussels c\nsettle e2\ngo")
    .contains("You pry open 1 mussel, and slide your stomach in: 4 food.")

  for _ in 0..6 {
    expect session.respond("look").contains("[mm......]*")
    _ = play(edit session, "go")
  }
}
