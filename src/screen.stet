// What's shown at the start of a tide: the body, the map and the forecast.
import ./body { Arm }
import ./drawing
import ./game { fatal_hunger, moon_bonus }
import ./place { Height, Place }
import ./plan { crawling_range }
import ./senses { Range, View }
import ./side { Side }
import ./weather { last_tide, season_of, tides_to_moon }

const label_width = 14
const cell_width = 13

pub fn tide_screen(view: View) -> Text {
  [heading(view), drawing.beside_star(view.body, body_lines(view)), map(view), forecast(view)].join(
    "\n"
  )
}

fn heading(view: View) -> Text {
  wait = tides_to_moon(view.tide)
  moon = if wait == 0 {
    "MOON TIDE: spawning counts x{moon_bonus}"
  } else {
    "moon in {wait.with_noun("tide", "tides")}"
  }

  year = if view.years > 1 { ", year {view.year} of {view.years}" } else { "" }
  title = "~~~ Tide {view.tide} of {last_tide}, {season_of(view.tide).name}{year}, {moon} "
  title.pad_end(drawing.screen_width, '~') + "\n"
}

fn body_lines(view: View) -> List<Text> {
  body = view.body
  var lines: List<Text> = ["arm  length  food"]
  for side in Side.all { lines.push(arm_line(side, body.arm(side))) }
  lines.push("")
  lines.push(
    "Food {body.stored()}/{body.capacity()}   Grip {body.grip([])}   Crawl {crawling_range(body)}"
  )
  lines.push("Young {view.young.with_commas()}")
  if view.year > 1 {
    lines.push("{view.yearlings.waiting.with_noun("yearling", "yearlings")} waiting to settle")
  }

  if view.hungry_tides > 0 {
    lines.push("STARVING: hungry tide {view.hungry_tides} of {fatal_hunger}")
  }

  lines
}

fn arm_line(side: Side, arm: Arm) -> Text {
  var remarks = List<Text>()
  if not arm.has_eye() { remarks.push("blind") }
  if arm.scars() > 0 { remarks.push(arm.scars().with_noun("scar", "scars")) }
  if arm.can_grow() { remarks.push("can regrow") }
  food = "{arm.food}/{arm.capacity()}"
  " {side.name}   {arm.length}/{arm.limit}     {food.pad_end(7)}{remarks.join(", ")}"
}

fn map(view: View) -> Text {
  var text = row("", side => " {side.name}")
  for height in Height.all {
    text.add(row("{height.number} {height.name}", side => bed_cell(view, Place { side, height })))
    text.add(row("  {height.resident.plural}", side => residents_cell(view, Place {
      side,
      height,
    })))

    text.add(row("  wave, gull", side => danger_cell(view, Place { side, height })))
  }

  text
}

fn row(label: Str, cell: fn(Side) -> Text) -> Text {
  line = label.pad_end(label_width) + Side.all.map(side => cell(side).pad_end(cell_width)).join("")
  "{line.trim_end()}\n"
}

fn bed_cell(view: View, place: Place) -> Text {
  bed = drawing.bed(view.at(place))
  mark = if view.yearlings.placed.has(place) { "*" } else { "" }
  if place == view.place { "[{bed}]{mark}" } else { " {bed} {mark}" }
}

fn residents_cell(view: View, place: Place) -> Text {
  patch = view.at(place) else return " ?"
  " " + symbol(place.height).repeat(patch.residents)
}

table symbol(height: Height) -> Str {
  :rim   => "^"
  :shelf => "n"
  :floor => "O"
}

fn danger_cell(view: View, place: Place) -> Text {
  gull = match view.gull_odds_at(place) {
    none => "?"
    some(0) => ""
    some(odds) => "{odds}%"
  }

  " {range_text(view.wave_at(place))} {gull}"
}

pub fn range_text(range: Range) -> Text { "{range.least}-{range.most}" }

fn forecast(view: View) -> Text {
  swell = if view.swell is some(swell) {
    "Arm {swell.from.name} feels the swell building."
  } else {
    "No arm feels the swell, so it's on a blind side."
  }

  gull = if view.gull is some(side) {
    "Arm {side.name} sees a gull."
  } else if view.blind_sides().is_empty() {
    "The sky is empty."
  } else {
    "No gull that you can see."
  }

  "You're at {view.place.name()}. {swell}\n{gull}\n"
}
