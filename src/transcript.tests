// Plays whole lives a line at a time, and checks the printed words, where the claims stop.
import random { Rng }
import ./game { Ending, Game }
import ./helpers { beds_drawn_in, marked_places, number_before, unwrapped }
import ./place { Place, places }
import ./plan { Hunt, Plan }
import ./players { Player }
import ./senses { sense }
import ./session { Session }
import ./side { Side }
import ./weather { Year }

// One move: its reply, what it added to the diary, and how things really stood afterward.
pub data Turn { year: Int, tide: Int, line: Text, reply: Text, entries: Text, game: Game }

// Makes the same moves in a session and in a bare game, until the life ends.
pub fn play_life(seed: Int, years: Year = 1) -> List<Turn> {
  var rng = random.new(seed), session = Session.new(seed, years), game = Game.new(seed, years)
  var turns = List<Turn>()
  lapse_odds = rng.below(50) / (years * years)  // A long life takes more care.
  while game.phase is not :over(_) {
    (year, tide) = (game.year, game.tide)
    written = session.respond("diary").trim_end().size
    line = make_move(edit game, edit rng, lapse_odds)
    reply = session.respond(line)
    turns.push(Turn { year, tide, line, reply, entries: session.respond("diary")[written..], game })
  }

  expect session.is_over()
  turns
}

// Makes a careful move or a rash one, and returns the line that asks for it.
fn make_move(edit game: Game, edit rng: Rng, lapse_odds: Int) -> Text {
  lapses = rng.below(100) < lapse_odds
  if game.phase is :seized(seizure) {
    if lapses {
      _ = game.cling()
      return "cling"
    }

    side = seizure.arms[rng.below(seizure.arms.size)]
    _ = game.shed(side)
    return "shed {side.name}"
  }

  if game.yearlings.waiting > 0 and rng.below(9) == 0 {
    free = places.filter(place => not game.yearlings.placed.has(place))
    chosen = rng.sample(free, rng.between(1, game.yearlings.waiting))
    game.settle(chosen)
    return "settle {chosen.map(place => place.name()).join(" ")}"
  }

  plan = if lapses { rash_plan(game, edit rng) } else { Player {}.choose(sense(game)) }
  _ = game.live(plan)
  line_for(plan)
}

// Either spawns everything, or pries with every arm and leaves none on the rock.
fn rash_plan(game: Game, edit rng: Rng) -> Plan {
  arms = Side.all.filter(side => game.body.arm(side).length > 0)
  greedy = Plan { hunt: Hunt { prey: :mussel, arms } }
  if rng.below(2) == 0 and greedy.flaw(game.body, game.place) is none { return greedy }
  Plan { spawn: :all }
}

pub fn line_for(plan: Plan) -> Text {
  var line = ""
  if plan.destination is some(place) { line.add("crawl {place.name()}, ") }
  if plan.hunt is some(hunt) { line.add("pry {hunt.prey.plural} {letters(hunt.arms)}, ") }
  if not plan.regrow.is_empty() { line.add("regrow {letters(plan.regrow)}, ") }
  line + if plan.spawn is :up_to(food) { "spawn {food}, go" } else { "spawn all, go" }
}

fn letters(arms: [Side]) -> Text { arms.map(side => side.name).join("") }

test "these lives meet all that can be reported" {
  text = List.filled_by(30, seed => play_life(seed).map(turn => turn.reply).join("")).join("")
  for event in [
    "tears off",
    "WITHERS",
    "to regrow arms",
    "wasted for",
    "You let go",
    "slips and",
    "Room again",
    "The end of winter",
    "You have starved",
    "You have been eaten",
    "The year is over",
  ] {
    expect text.contains(event)
  }
}

test "long lives meet yearlings, their leaving and a fifth year" {
  text = List.filled_by(10, seed => play_life(seed, 5).map(turn => turn.entries).join("")).join("")
  for event in ["Yearlings have settled", "yearlings left the pool", "Year 5 left"] {
    expect text.contains(event)
  }
}

// The books that a player could keep from what they're told.
data Books {
  eaten: Int = 15,
  lived: Int = 0,
  regrown: Int = 0,
  spawned: Int = 0,
  shed: Int = 0,
  wasted: Int = 0,
  young: Int = 0,
}

fn Books.left(self) -> Int { @eaten - @lived - @regrown - @spawned - @shed - @wasted }

fn Books.enter(edit self, reply: Str) {
  (news, _) = reply.cut_text("\n\n")
  if news.contains("You let go") { @shed += number_before(news, " food.") }
  if news.contains("You pry open") { @eaten += number_before(news, " food.") }

  // A hungry tide gives no number, since living took all that there was.
  @lived += if news.contains("too little food") { @left() } else { number_before(news, " to live") }
  @regrown += number_before(news, " to regrow")
  @spawned += number_before(news, " to spawn")
  @wasted += number_before(news, " wasted")
  @young += number_before(news, " young find")
}

test "the screen and the last accounts add up to what was told tide by tide" (
  seed: u32,
  years: Year,
) {
  var books = Books {}
  for turn in play_life(seed, years) {
    books.enter(turn.reply)
    young = books.young.with_commas()
    match turn.game.phase {
      :planning => expect turn.reply.contains("Food {books.left()}/")
        and turn.reply.contains("Young {young}\n")
      :seized(_) => expect turn.reply.contains("a GULL has you")
      :over(ending) => expect turn.reply.lines().last_items(4).join("\n") == """
        Of {books.eaten} food eaten, {books.lived} went to living, {books.regrown} to regrowth and {books.spawned} to young.
        Gulls took {books.shed}, {books.wasted} was wasted, and {books.left()} is left in the arms.

        {last_words(ending)} Young settled: {young}.
        """
    }
  }
}

table last_words(ending: Ending) -> Str {
  :survived => "The year is over, and you're still on the rock."
  :starved  => "You have starved."
  :armless  => "With no arm left to hold on by, you wash out to sea."
  :eaten    => "You have been eaten."
}

// Returns how each bed should be drawn, in the order of the map.
fn sensed_beds(game: Game) -> List<Text> {
  places.map(place => if is_sensed(game, place) { true_bed(game, place) } else { "????????" })
}

fn is_sensed(game: Game, place: Place) -> Bool {
  place == game.place or game.body.arm(place.side).length >= 3
}

fn true_bed(game: Game, place: Place) -> Text {
  mussels = game.whole_pool().at(place).mussels
  (if mussels >= 6 { "M" } else { "m" }).repeat(mussels).pad_end(8, '.')
}

test "the map and the diary show just the sensed beds, until the last page" (
  seed: u32,
  years: Year,
) {
  for turn in play_life(seed, years) {
    Turn { game, entries, .. } = turn
    match game.phase {
      :planning => {
        expect beds_drawn_in(turn.reply) == sensed_beds(game)
        ends_season = turn.tide % 9 == 0 and game.tide != turn.tide
        expect beds_drawn_in(entries) == if ends_season { sensed_beds(game) } else { [] }
      }
      :seized(_) => expect beds_drawn_in(turn.reply + entries).is_empty()
      :over(_) => expect beds_drawn_in(entries) == places.map(place => true_bed(game, place))
    }
  }
}

// Returns the sentences that the move added to the diary, and checks the start of each one's line.
fn Turn.notes(self) -> List<Text> {
  shape = Side.all.map(side => "{side.name}{@game.body.arm(side).length}").join(" ")
  start = "Tide {"{@tide}".pad_start(2)}  {shape}  "
  var notes = List<Text>()
  for line in unwrapped(@entries).lines() {
    if not line.starts_with("Tide ") { continue }
    expect line.starts_with(start)
    notes.push(line.trim_prefix(start))
  }

  notes
}

test "the diary notes each event that was told, on the tide that it happened" (
  seed: u32,
  years: Year,
) {
  for turn in play_life(seed, years) {
    (news, _) = turn.reply.cut_text("\n\n")
    notes = turn.notes().join("\n")
    wave = number_before(news, " breaks over")
    expect notes.contains("by a wave of {wave}.") == news.contains("tears off")
    expect notes.contains("Went hungry") == news.contains("WITHERS")
    expect notes.contains("Clung on") == news.contains("slips and gives up")
    expect notes.contains("Shed arm") == news.contains("You let go")
    expect number_before(notes, " young.") == number_before(news, " young find")
    expect notes.contains("under the moon") == (news.contains("Your spawn") and turn.tide % 6 == 0)

    growths = turn.notes().count(note => note.starts_with("A bud") or note.starts_with("Arm "))
    expect 3 * growths == number_before(news, " to regrow")
  }
}

test "the diary notes a bed choking or clearing as soon as it's sensed, and no sooner" (
  seed: u32,
  years: Year,
) {
  var was_choked = [false; 15]
  for turn in play_life(seed, years) {
    Turn { game, .. } = turn
    notes = turn.notes().filter(note => note.contains("choked") or note.contains("Room again"))
    for index, place in places {
      is_choked = game.whole_pool().at(place).mussels >= 6
      is_news =
        game.phase is not :seized(_) and is_sensed(game, place) and is_choked != was_choked[index]
      note = notes.first_where(note => note.contains(place.name()))
      expect note?.contains("choked") == if is_news { is_choked } else { none }
      if is_news { was_choked[index] = is_choked }
    }
  }
}

test "each year's young and yearlings are what a player could count" (seed: u32, years: Year) {
  var young = 0, waiting = 0, placed = List<Text>()
  for turn in play_life(seed, years) {
    Turn { year, game, reply, entries, .. } = turn
    young += number_before(reply.cut_text("\n\n").0, " young find")
    if turn.line.strip_prefix("settle ") is some(names) {
      for name in names.words() {
        expect turn.notes().join("").contains(name)
        placed.push(name)
        waiting -= 1
      }
    }

    has_survived_year = game.year > year or game.phase == :over(:survived)
    expect number_before(entries.replace("yearlings", "yearling"), " yearling left the pool.")
      == if has_survived_year { waiting + placed.size } else { 0 }
    expect entries.contains("Year {year} left {young.with_commas()} young.")
      == (years > 1 and (has_survived_year or game.phase is :over(_)))

    if has_survived_year {
      waiting = min(young / 1_000, 15)
      placed.clear()
      young = 0
    }

    if game.phase is :planning {
      expect reply.contains(", year {game.year} of {years},") == (years > 1)
      expect number_before(reply.replace("yearlings", "yearling"), " yearling waiting") == waiting
      expect marked_places(reply).sorted() == placed.sorted()
    }
  }
}
