// The fifteen places of the pool, and what lives at each height.
import ./side { Side, side_count }

// `pull` is what it takes to open one.
pub table Prey | pull: Int | plural: Str {
  mussel       | 5         | "mussels"
  barnacle     | 2         | "barnacles"
  limpet       | 3         | "limpets"
  clam         | 12        | "clams"
}

// Mussels grow at every height, and each height has one other kind of prey, its residents.
pub table Height | number: Int | resident: Prey {
  rim            | 1           | :barnacle
  shelf          | 2           | :limpet
  floor          | 3           | :clam
}

pub fn Height.is_home_to(self, prey: Prey) -> Bool { prey == :mussel or prey == @resident }

// The surf feeds mussels, so the highest are the fattest.
pub table food_in(prey: Prey, height: Height) -> Size {
  :mussel   | :rim   => 6
  :mussel   | :shelf => 4
  :mussel   | :floor => 3
  :barnacle | _      => 2
  :limpet   | _      => 3
  :clam     | _      => 13
}

pub data Place { side: Side, height: Height }

pub const place_count = 3 * side_count

pub const places: List<Place> =
  Height.all.flat_map(height => Side.all.map(side => Place { side, height }))

// Returns its position in `places`.
pub fn Place.index(self) -> Int { Int(@height) * side_count + Int(@side) }

pub fn Place.name(self) -> Text { "{@side.name}{@height.number}" }

// Returns where a starfish that's torn off here comes to rest.
pub fn Place.landing(self) -> Place { Place { side: @side, height: :floor } }

// A step goes up, down or round the pool.
pub fn Place.steps_to(self, other: Place) -> Size {
  @side.distance(other.side) + (@height.number - other.height.number).abs()
}

test "each place has its own index and name" {
  expect places.size == place_count
  for index, place in places { expect place.index() == index }
  expect places[0].name() == "a1" and places[7].name() == "c2" and places[14].name() == "e3"
}

test "steps go round the pool" {
  expect Place { side: :a, height: :rim }.steps_to(Place { side: :e, height: :floor }) == 3
}
