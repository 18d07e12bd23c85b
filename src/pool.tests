const a1 = Place { side: :a, height: :rim }
const a2 = Place { side: :a, height: :shelf }
const c2 = Place { side: :c, height: :shelf }

fn bare_pool() -> Pool {
  Pool { patches: [Patch { mussels: 0, residents: 0 }; place_count] }
}

test "a hunt opens what the pull allows, and no more than is there" {
  var pool = bare_pool()
  pool.patches[a2.index()] = Patch { mussels: 3, residents: 3 }
  expect pool.hunt(a2, :mussel, 14) == 2
  expect pool.hunt(a2, :mussel, 25) == 1
  expect pool.hunt(a2, :limpet, 5) == 1
  expect pool.at(a2) == Patch { mussels: 0, residents: 2 }
}

test "a yearling eats one mussel from a bed of more than three, and nothing else" {
  (bed, left) = each((0, 0), (3, 3), (4, 3), (8, 7))
  var pool = Pool { patches: [Patch { mussels: bed, residents: 2 }; place_count] }
  pool.graze([a2])
  expect pool.at(a2) == Patch { mussels: left, residents: 2 } and pool.at(c2).mussels == bed
}

test "a bed spreads once hunting stops" {
  var pool = bare_pool()
  for tide in 1..=5 { pool.grow(tide, [a2]) }
  expect pool.at(a2).mussels == 0 and pool.at(c2).mussels == 1
  for tide in 6..=10 { pool.grow(tide, []) }
  expect pool.at(a2).mussels == 1 and pool.at(c2).mussels == 2
}

test "a choked bed loses its residents, and spreads faster to the places beside it" {
  var pool = bare_pool()
  pool.patches[a1.index()] = Patch { mussels: 6, residents: 4 }
  for tide in 1..=3 { pool.grow(tide, []) }
  expect pool.at(a1).residents == 1 and pool.open_places() == 14
  expect pool.at(a2).mussels == 1 and pool.at(c2).mussels == 0
}

test "a bed beside a choked one spreads twice as fast, at every height" {
  (height, tides) = each((Height.rim, 4), (Height.shelf, 5), (Height.floor, 7))
  var pool = bare_pool()
  pool.patches[Place { side: :a, height }.index()].mussels = 6
  for tide in 1..=tides { pool.grow(tide, []) }
  expect pool.at(Place { side: :c, height }).mussels == 1
  expect pool.at(Place { side: :b, height }).mussels == 2
}

test "residents come back to a bed that's been thinned" {
  var pool = bare_pool()
  pool.patches[a1.index()] = Patch { mussels: 6, residents: 0 }
  _ = pool.hunt(a1, :mussel, 10)
  for tide in 1..=10 { pool.grow(tide, [a1]) }
  expect pool.at(a1).residents == 4
}

test "each height's bed and residents come back at their own pace" {
  (height, bed_tide, resident_tide) =
    each((Height.rim, 4, 2), (Height.shelf, 5, 4), (Height.floor, 7, 12))
  var pool = bare_pool()
  for tide in 1..=12 {
    pool.grow(tide, [])
    patch = pool.at(Place { side: :a, height })
    expect patch.mussels == tide / bed_tide and (patch.residents > 0) == (tide >= resident_tide)
  }
}

test "a pool that's never hunted chokes within a year" (seed: u32) {
  var rng = random.new(seed)
  var pool = Pool.new(edit rng)
  expect pool.open_places() == place_count
  for tide in 1..=36 { pool.grow(tide, []) }
  expect pool.open_places() == 0
}
