import ./body { Budget }

test "the picture shows each arm's length and food" {
  var body = Body.new(3)
  _ = body.shed(:c)
  _ = body.digest(10, [:b], Budget { living: 0, regrow: [:c] })
  expect beside_star(body, ["beside"]).lines() == [
    `            :: a              beside`,
    `            ::`,
    `            ::`,
    `            #:`,
    `            ##`,
    `e :::::::###()########## b`,
    `           ##::`,
    `          :#`,
    `         ::`,
    `        ::`,
    `     d ::           c`,
  ]
}

test "a bed is drawn thin, choked or unseen" {
  expect bed(Patch { mussels: 5, residents: 0 }) == "mmmmm..."
  expect bed(Patch { mussels: 6, residents: 0 }) == "MMMMMM.."
  expect bed(none) == "????????"
}

test "only a line that's too wide is broken" {
  word = "x".repeat(39)
  expect wrap("{word} {word}\n\n  a  b\n") == "{word} {word}\n\n  a  b\n"
  expect wrap("{word} {word}. {word}\n") == "{word}\n    {word}.\n    {word}\n"
}
