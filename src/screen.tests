import ./game { Game }
import ./senses { sense }
import ./weather { Swell }
import ./yearlings { Yearlings }

// Returns a view in which arm d is gone, and nothing can be sensed of the weather.
fn half_blind_view() -> View {
  var view = View { ..sense(Game.new(1)), tide: 24, hungry_tides: 1, swell: none, gull: none }
  _ = view.body.shed(:d)
  for height in Height.all { view.patches[Place { side: :d, height }.index()] = none }
  view
}

test "the map shows each place's prey and dangers" {
  view = View { ..sense(Game.new(1)), swell: Swell { from: :a, force: 12 }, gull: :c }
  expect map(view).lines() == [
    "               a            b            c            d            e",
    "1 rim          mmmm....     mmm.....     mmmm....     mm......     mmmm....",
    "  barnacles    ^^^^         ^^^^         ^^^^         ^^^^         ^^^^",
    "  wave, gull   12-15 25%    10-13 45%    8-11 70%     8-11 45%     10-13 25%",
    "2 shelf        mmm.....     mmm.....    [mm......]    m.......     m.......",
    "  limpets      nnn          nnn          nnn          nnn          nnn",
    "  wave, gull   8-11 15%     6-9 25%      4-7 40%      4-7 25%      6-9 15%",
    "3 floor        m.......     m.......     m.......     m.......     mm......",
    "  clams        O            O            O            O            O",
    "  wave, gull   4-7          2-5 10%      0-3 20%      0-3 10%      2-5",
  ]
}

test "a blind side is shown as unknown, along with the dangers that may come from it" {
  text = tide_screen(half_blind_view())
  expect text.starts_with("~~~ Tide 24 of 36, winter, MOON TIDE")
  expect text.contains(" d   0/4     0/0    blind, 1 scar, can regrow\n")
  expect text.contains("Food 12/40   Grip 20   Crawl 1\n")
  expect text.contains("STARVING: hungry tide 1 of 3\n")
  expect text.count("????????") == 3 and text.contains(" 16-29 ?")
  expect text.lines().all(line => line.size < 80)
}

test "the screen has room for the year and the yearlings, even while starving" {
  var view = View { ..half_blind_view(), years: 3, year: 2, yearlings: Yearlings.new(4_000) }
  view.yearlings.settle(Side.all[1..4].map(side => Place { side, height: :shelf }))
  text = tide_screen(view)
  expect text.starts_with("~~~ Tide 24 of 36, winter, year 2 of 3, MOON TIDE")
  expect text.contains("1 yearling waiting to settle\n") and text.contains("STARVING")
  expect text.contains(
    "2 shelf        mmm.....     mmm..... *  [mm......]*   ???????? *   m.......\n"
  )
  expect text.count("*") == 3 and text.lines().all(line => line.size < 80)
}

test "the forecast calls the sky empty only when every arm can see it" {
  whole = View { ..sense(Game.new(1)), swell: Swell { from: :a, force: 12 }, gull: none }
  expect forecast(whole) == "You're at c2. Arm a feels the swell building.\nThe sky is empty.\n"
  expect forecast(View { ..whole, gull: :e }).ends_with("\nArm e sees a gull.\n")
  expect forecast(half_blind_view())
    == "You're at c2. No arm feels the swell, so it's on a blind side.\nNo gull that you can see.\n"
}
