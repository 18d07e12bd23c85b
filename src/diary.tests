import ./body { Budget }
import ./game { Game }
import ./senses { sense }

const a1 = Place { side: :a, height: :rim }

test "the diary follows an arm from bud to scar" {
  var body = Body.new(10)
  _ = body.shed(:c)
  var entries = List<Text>()
  for _ in 0..4 {
    _ = body.digest(0, [], Budget { living: 0, regrow: [:c] })
    entries.push(growth_entry(body, :c))
  }

  expect entries == [
    "A bud shows where arm c was.",
    "Arm c lengthens.",
    "Arm c lengthens, and opens an eye.",
    "Arm c stops at its scar.",
  ]
}

test "a change in the pool is noted once, when it's first sensed" {
  var view = sense(Game.new(1))
  var diary = Diary { text: "" }
  choked = Patch { mussels: 6, residents: 0 }
  sightings: List<Patch?> = [none, choked, choked, none, Patch { mussels: 5, residents: 0 }]
  for index, patch in sightings {
    view.patches[a1.index()] = patch
    diary.note_pool(index + 1, view)
  }

  expect diary.text.lines() == [
    "Tide  2  a5 b5 c5 d5 e5  Mussels have choked a1.",
    "Tide  5  a5 b5 c5 d5 e5  Room again for barnacles at a1.",
  ]
}

test "a season's sketch leaves out what isn't sensed" {
  var view = sense(Game.new(1))
  var diary = Diary { text: "" }
  view.patches[a1.index()] = none
  diary.sketch_if_season_ends(8, view)
  expect diary.text == ""
  diary.sketch_if_season_ends(9, view)
  expect diary.text.contains("The end of summer.") and diary.text.contains("1 ???????? mmm.....")
  expect diary.text.contains("16 barnacles seen on the rim")
}
