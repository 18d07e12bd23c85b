// The young of last year that stay in the pool for this one.
import bytes { Bytes }
import ./place { Place, place_count }

const young_per_yearling = 1_000

pub type Yearlings { pub readonly waiting: Size = 0, pub readonly placed: List<Place> = [] }

pub Yearlings is Bytes

// Returns the yearlings that come of a year with this many young.
pub fn Yearlings.new(young: Int = 0) -> Yearlings {
  require young >= 0

  claim result.placed.is_empty() and result.waiting == min(young / 1_000, 15)

  Yearlings { waiting: min(young / young_per_yearling, place_count) }
}

pub fn Yearlings.count(self) -> Int { @waiting + @placed.size }

pub type Obstacle = named_twice(Place) | taken(Place) | too_few(waiting: Int)

// Finds why yearlings can't be settled at these places. It isn't given the pool, so that a refusal
// can't give away what the starfish doesn't sense.
pub fn Yearlings.obstacle(self, chosen: [Place]) -> Obstacle? {
  claim (result is none) == @can_settle(chosen)

  if chosen.size > @waiting { return :too_few(@waiting) }
  for index, place in chosen {
    if chosen[..index].has(place) { return :named_twice(place) }
    if @placed.has(place) { return :taken(place) }
  }

  none
}

// There's a yearling for each place, and no place is named twice or has one already.
pub spec fn Yearlings.can_settle(self, chosen: [Place]) -> Bool {
  chosen.size <= @waiting and every i in 0..chosen.size {
    not @placed.has(chosen[i]) and every j in 0..i { chosen[j] != chosen[i] }
  }
}

pub fn Yearlings.settle(edit self, chosen: [Place]) {
  require @obstacle(chosen) is none

  claim @placed == old @placed + chosen and @waiting == old @waiting - chosen.size

  @waiting -= chosen.size
  @placed.extend(chosen)
}
