// Reads whole random lives as a player would, and checks the printed words, where the claims stop.
import ./game { Ending, Game }
import ./helpers { beds_drawn_in, marked_places, number_before, unwrapped }
import ./place { Place, places }
import ./random_life { Style, Turn, play_life }
import ./side { Side }
import ./weather { Year }

test "these lives meet all that can be reported" {
  text = List
    .filled_by(30, seed => play_life(:wary, seed).turns.map(turn => turn.reply).join(""))
    .join("")
  for event in [
    "tears off",
    "WITHERS",
    "to regrow arms",
    "wasted for",
    "You let go",
    "slips and",
    "Room again",
    "The end of winter",
    "You have starved",
    "You have been eaten",
    "The year is over",
  ] {
    expect text.contains(event)
  }
}

test "long lives meet yearlings, their leaving and a fifth year" {
  text = List
    .filled_by(10, seed => play_life(:wary, seed, 5).turns.map(turn => turn.entries).join(""))
    .join("")
  for event in ["Yearlings have settled", "yearlings left the pool", "Year 5 left"] {
    expect text.contains(event)
  }
}

// The books that a player could keep from what they're told.
data Books {
  eaten: Int = 15,
  lived: Int = 0,
  regrown: Int = 0,
  spawned: Int = 0,
  shed: Int = 0,
  wasted: Int = 0,
  young: Int = 0,
}

fn Books.left(self) -> Int { @eaten - @lived - @regrown - @spawned - @shed - @wasted }

fn Books.enter(edit self, reply: Str) {
  (news, _) = reply.cut_text("\n\n")
  if news.contains("You let go") { @shed += number_before(news, " food.") }
  if news.contains("You pry open") { @eaten += number_before(news, " food.") }

  // A hungry tide gives no number, since living took all that there was.
  @lived += if news.contains("too little food") { @left() } else { number_before(news, " to live") }
  @regrown += number_before(news, " to regrow")
  @spawned += number_before(news, " to spawn")
  @wasted += number_before(news, " wasted")
  @young += number_before(news, " young find")
}

test "the screen and the last accounts add up to what was told tide by tide" (
  seed: u32,
  years: Year,
) {
  var books = Books {}
  for turn in play_life(each(Style.all), seed, years).turns {
    books.enter(turn.reply)
    young = books.young.with_commas()
    match turn.game.phase {
      :planning => expect turn.reply.contains("Food {books.left()}/")
        and turn.reply.contains("Young {young}\n")
      :seized(_) => expect turn.reply.contains("a GULL has you")
      :over(ending) => expect turn.reply.lines().last_items(4).join("\n") == """
        Of {books.eaten} food eaten, {books.lived} went to living, {books.regrown} to regrowth and {books.spawned} to young.
        Gulls took {books.shed}, {books.wasted} was wasted, and {books.left()} is left in the arms.

        {last_words(ending)} Young settled: {young}.
        """
    }
  }
}

table last_words(ending: Ending) -> Str {
  :survived => "The year is over, and you're still on the rock."
  :starved  => "You have starved."
  :armless  => "With no arm left to hold on by, you wash out to sea."
  :eaten    => "You have been eaten."
}

// Returns how each bed should be drawn, in the order of the map.
fn sensed_beds(game: Game) -> List<Text> {
  places.map(place => if is_sensed(game, place) { true_bed(game, place) } else { "????????" })
}

fn is_sensed(game: Game, place: Place) -> Bool {
  place == game.place or game.body.arm(place.side).length >= 3
}

fn true_bed(game: Game, place: Place) -> Text {
  mussels = game.whole_pool().at(place).mussels
  (if mussels >= 6 { "M" } else { "m" }).repeat(mussels).pad_end(8, '.')
}

test "the map and the diary show just the sensed beds, until the last page" (
  seed: u32,
  years: Year,
) {
  for turn in play_life(each(Style.all), seed, years).turns {
    Turn { game, entries, .. } = turn
    match game.phase {
      :planning => {
        expect beds_drawn_in(turn.reply) == sensed_beds(game)
        ends_season = turn.tide % 9 == 0 and game.tide != turn.tide
        expect beds_drawn_in(entries) == if ends_season { sensed_beds(game) } else { [] }
      }
      :seized(_) => expect beds_drawn_in(turn.reply + entries).is_empty()
      :over(_) => expect beds_drawn_in(entries) == places.map(place => true_bed(game, place))
    }
  }
}

// Returns the sentences that the move added to the diary, and checks the start of each one's line.
fn notes_of(turn: Turn) -> List<Text> {
  shape = Side.all.map(side => "{side.name}{turn.game.body.arm(side).length}").join(" ")
  start = "Tide {"{turn.tide}".pad_start(2)}  {shape}  "
  var notes = List<Text>()
  for line in unwrapped(turn.entries).lines() {
    if not line.starts_with("Tide ") { continue }
    expect line.starts_with(start)
    notes.push(line.trim_prefix(start))
  }

  notes
}

test "the diary notes each event that was told, on the tide that it happened" (
  seed: u32,
  years: Year,
) {
  for turn in play_life(each(Style.all), seed, years).turns {
    (news, _) = turn.reply.cut_text("\n\n")
    notes = notes_of(turn).join("\n")
    wave = number_before(news, " breaks over")
    expect notes.contains("by a wave of {wave}.") == news.contains("tears off")
    expect notes.contains("Went hungry") == news.contains("WITHERS")
    expect notes.contains("Clung on") == news.contains("slips and gives up")
    expect notes.contains("Shed arm") == news.contains("You let go")
    expect number_before(notes, " young.") == number_before(news, " young find")
    expect notes.contains("under the moon") == (news.contains("Your spawn") and turn.tide % 6 == 0)

    growths = notes_of(turn).count(note => note.starts_with("A bud") or note.starts_with("Arm "))
    expect 3 * growths == number_before(news, " to regrow")
  }
}

test "the diary notes a bed choking or clearing as soon as it's sensed, and no sooner" (
  seed: u32,
  years: Year,
) {
  var was_choked = [false; 15]
  for turn in play_life(each(Style.all), seed, years).turns {
    Turn { game, .. } = turn
    notes = notes_of(turn).filter(note => note.contains("choked") or note.contains("Room again"))
    for index, place in places {
      is_choked = game.whole_pool().at(place).mussels >= 6
      is_news =
        game.phase is not :seized(_) and is_sensed(game, place) and is_choked != was_choked[index]
      note = notes.first_where(note => note.contains(place.name()))
      expect note?.contains("choked") == if is_news { is_choked } else { none }
      if is_news { was_choked[index] = is_choked }
    }
  }
}

test "each year's young and yearlings are what a player could count" (seed: u32, years: Year) {
  var young = 0, waiting = 0, placed = List<Text>()
  for turn in play_life(each(Style.all), seed, years).turns {
    Turn { year, game, reply, entries, .. } = turn
    young += number_before(reply.cut_text("\n\n").0, " young find")
    if turn.line.strip_prefix("settle ") is some(names) {
      for name in names.words() {
        expect notes_of(turn).join("").contains(name)
        placed.push(name)
        waiting -= 1
      }
    }

    has_survived_year = game.year > year or game.phase == :over(:survived)
    expect number_before(entries.replace("yearlings", "yearling"), " yearling left the pool.")
      == if has_survived_year { waiting + placed.size } else { 0 }
    expect entries.contains("Year {year} left {young.with_commas()} young.")
      == (years > 1 and (has_survived_year or game.phase is :over(_)))

    if has_survived_year {
      waiting = min(young / 1_000, 15)
      placed.clear()
      young = 0
    }

    if game.phase is :planning {
      expect reply.contains(", year {game.year} of {years},") == (years > 1)
      expect number_before(reply.replace("yearlings", "yearling"), " yearling waiting") == waiting
      expect marked_places(reply).sorted() == placed.sorted()
    }
  }
}
