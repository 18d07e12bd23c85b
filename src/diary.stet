// The shore diary, which records the body's changing shape and the pool that changes around it.
import bytes { Bytes }
import ./body { Body, Ledger, eye_length }
import ./drawing
import ./game { Report }
import ./place { Height, Place, place_count, places }
import ./pool { Patch, Pool }
import ./senses { View }
import ./side { Side }
import ./weather { Tide, Year, ends_season, season_of, tides_to_moon }

pub type Diary {
  pub readonly text: Text,
  was_choked: [Bool; place_count] = [false; place_count],  // As each place was last sensed.
}

pub Diary is Bytes

pub fn Diary.new(view: View) -> Diary {
  var diary = Diary { text: "SHORE DIARY\n" }
  if view.years > 1 { diary.open_year(view) }
  diary.sketch(
    "A starfish has settled at {view.place.name()}, and had its first meal.",
    view.body,
    place => view.at(place),
  )
  diary
}

// Adds a line, with the length of each arm as it was then.
pub fn Diary.note(edit self, tide: Tide, body: Body, entry: Str) {
  shape = Side.all.map(side => "{side.name}{body.arm(side).length}").join(" ")
  @text.add("Tide {"{tide}".pad_start(2)}  {shape}  {entry}\n")
}

// Records what a tide did to the starfish, given its body afterward.
pub fn Diary.note_report(edit self, tide: Tide, body: Body, report: Report) {
  if report.washed_to is not none {
    @note(tide, body, "Torn from {report.place.name()} by a wave of {report.wave}.")
  }

  if report.digestion.went_hungry { @note(tide, body, "Went hungry, and withered.") }
  for side in report.digestion.grown { @note(tide, body, growth_entry(body, side)) }
  if report.digestion.spawned > 0 {
    moon = if tides_to_moon(tide) == 0 { " under the moon" } else { "" }
    @note(tide, body, "Spawned{moon}: {report.young.with_commas()} young.")
  }
}

fn growth_entry(body: Body, side: Side) -> Text {
  arm = body.arm(side)
  if arm.length == 1 and arm.can_grow() { return "A bud shows where arm {side.name} was." }
  eye = if arm.length == eye_length { ", and opens an eye" } else { "" }
  if arm.can_grow() { return "Arm {side.name} lengthens{eye}." }
  "Arm {side.name} {if arm.scars() > 0 { "stops at its scar" } else { "is whole again" }}{eye}."
}

// Records the changes in the pool that can be sensed once a tide is over.
pub fn Diary.note_pool(edit self, tide: Tide, view: View) {
  var choked = List<Text>()
  for place in places {
    patch = view.at(place) else continue
    if patch.is_choked() == @was_choked[place.index()] { continue }
    @was_choked[place.index()] = patch.is_choked()
    if patch.is_choked() {
      choked.push(place.name())
    } else {
      @note(tide, view.body, "Room again for {place.height.resident.plural} at {place.name()}.")
    }
  }

  if not choked.is_empty() {
    @note(tide, view.body, "Mussels have choked {choked.join(", ")}.")
  }
}

pub fn Diary.sketch_if_season_ends(edit self, tide: Tide, view: View) {
  if ends_season(tide) {
    @sketch("The end of {season_of(tide).name}.", view.body, place => view.at(place))
  }
}

// Records that a year's yearlings have gone, whether or not they were placed.
pub fn Diary.note_leaving(edit self, tide: Tide, body: Body, yearlings: Int) {
  if yearlings == 0 { return }
  @note(tide, body, "{yearlings.with_noun("yearling", "yearlings")} left the pool.")
}

pub fn Diary.open_year(edit self, view: View) {
  @add_paragraph("YEAR {view.year} OF {view.years}\n")
}

pub fn Diary.close_year(edit self, year: Year, young: Int) {
  @add_paragraph("Year {year} left {young.with_commas()} young.")
}

// Writes the last page. With nothing left to decide, it shows the whole pool.
pub fn Diary.close(edit self, title: Str, body: Body, pool: Pool) {
  @sketch(title, body, place => pool.at(place))
  @text.add(accounts(body.ledger, body.stored()))
}

fn accounts(ledger: Ledger, stored: Int) -> Text {
  "Of {ledger.eaten} food eaten, {ledger.lived} went to living, {ledger.regrown} to regrowth and "
    + "{ledger.spawned} to young.\n"
    + "Gulls took {ledger.shed}, {ledger.wasted} was wasted, and {stored} is left in the arms.\n"
}

fn Diary.sketch(edit self, title: Str, body: Body, patch_at: fn(Place) -> Patch?) {
  var lines: List<Text> = ["", "  " + Side.all.map(side => side.name.pad_end(8)).join(" ")]
  for height in Height.all {
    beds = Side.all.map(side => drawing.bed(patch_at(Place { side, height })))
    lines.push("{height.number} {beds.join(" ")}")
  }

  lines.push("")
  for height in Height.all {
    counts = Side.all.filter_map(side => patch_at(Place { side, height })?.residents)
    prey = height.resident
    lines.push("  {counts.sum().with_noun(prey.name, prey.plural)} seen on the {height.name}")
  }

  @add_paragraph("{title}\n\n{drawing.beside_star(body, lines)}")
}

fn Diary.add_paragraph(edit self, paragraph: Str) { @text = "{@text.trim_end()}\n\n{paragraph}\n" }
