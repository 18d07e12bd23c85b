// What the tests share for talking to the game, and for reading what it prints.
import server/scenarios
import ./main
import ./place { places }
import ./session { Refusal, Session }
import ./weather { Year }

// Runs a scene in which commands start the real main, on a simulated machine.
pub fn with_game(scene: fn()) { scenarios.run(main.main, autostart: false, scene) }

pub fn session_after(lines: [Str], seed: Int, years: Year = 1) -> Session {
  var session = Session.new(seed, years)
  for line in lines { _ = session.respond(line) }
  session
}

// Returns the reply, unwrapped.
pub fn say(edit session: Session, line: Str) -> Text { unwrapped(session.respond(line)) }

// Returns none if the line is accepted.
pub fn refusal(edit session: Session, line: Str) -> Text? {
  _ = session.respond(line) catch Refusal { message } { return message }
  none
}

// Joins the lines that `drawing.wrap` broke.
pub fn unwrapped(text: Str) -> Text { text.replace("\n    ", " ") }

// Returns 0 if the phrase isn't there.
pub fn number_before(text: Str, phrase: Str) -> Int {
  joined = unwrapped(text)
  (before, some(_)) = joined.cut_text(phrase) else return 0
  word = before.words().last() else ""
  word.replace(",", "").to_int() else panic("no number before '{phrase}' in: {text}")
}

// Returns none if the opening isn't there.
pub fn between(text: Str, opening: Str, closing: Str) -> Text? {
  (_, rest) = text.cut_text(opening)
  "{(try rest).cut_text(closing).0}"
}

pub fn beds_drawn_in(text: Str) -> List<Text> {
  var beds = List<Text>()
  for word in text.words() {
    bed = word.trim_prefix("[").trim_suffix("*").trim_suffix("]")
    if bed.size == 8 and bed.bytes.all(cell => "mM.?".has(cell)) { beds.push(bed) }
  }

  beds
}

// Returns the names of the places that the map marks as having a yearling.
pub fn marked_places(screen: Str) -> List<Text> {
  marked = places.filter(place => {
    label = "{place.height.number} {place.height.name} "
    row = screen.lines().first_where(line => line.starts_with(label)) else panic("no map")
    row.get(24 + 13 * Int(place.side)) == '*'
  })

  marked.map(place => place.name())
}
