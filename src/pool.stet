// What lives in the pool, and how it changes when it's hunted or left alone.
import random { Rng }
import ./place { Height, Place, Prey, place_count, places }

pub const max_bed = 8
pub const choking_bed = 6  // This many mussels leave no room for anything else.
const grazed_bed = 3       // A yearling leaves this many mussels alone.

pub type Bed = Int where 0 <= it <= max_bed

// A bed gains a mussel after `spread_tides` without hunting, and a resident comes back every
// `return_tides`, up to `room`.
data Habitat { first_bed: Bed, spread_tides: Int, room: Size, return_tides: Int }

table habitat(height: Height) -> Habitat {
  :rim   => Habitat { first_bed: 2, spread_tides: 4, room: 4, return_tides: 2 }
  :shelf => Habitat { first_bed: 1, spread_tides: 5, room: 3, return_tides: 4 }
  :floor => Habitat { first_bed: 0, spread_tides: 7, room: 1, return_tides: 12 }
}

// The life in one place. `spat` counts toward the bed's next mussel.
pub data Patch { mussels: Bed, residents: Size, spat: Size = 0 }

pub fn Patch.is_choked(self) -> Bool { @mussels >= choking_bed }

// Returns how many of this prey there are, if the patch is at a height where it lives.
pub fn Patch.count(self, prey: Prey) -> Size {
  if prey == :mussel { @mussels } else { @residents }
}

// Returns how many of them this pull would open.
pub fn Patch.opened_by(self, prey: Prey, pull: Size) -> Size { min(@count(prey), pull / prey.pull) }

// Removes as many of the prey as this pull can open, and returns how many that was.
pub fn Patch.hunt(edit self, prey: Prey, pull: Size) -> Size {
  opened = @opened_by(prey, pull)
  if prey == :mussel { @mussels -= opened } else { @residents -= opened }
  opened
}

// Lets a yearling eat here.
pub fn Patch.graze(edit self) {
  if @mussels > grazed_bed { @mussels -= 1 }
}

pub data Pool { patches: [Patch; place_count] }

pub fn Pool.new(edit rng: Rng) -> Pool {
  var patches = [Patch { mussels: 0, residents: 0 }; place_count]
  for place in places {
    home = habitat(place.height)
    patches[place.index()] = Patch {
      mussels: home.first_bed + rng.below(3),
      residents: home.room,
      spat: rng.below(home.spread_tides),
    }
  }

  Pool { patches }
}

pub fn Pool.at(self, place: Place) -> Patch { @patches[place.index()] }

pub fn Pool.open_places(self) -> Size {
  claim result == places.count(place => @at(place).mussels < 6)

  @patches.count(patch => not patch.is_choked())
}

// Removes as many of the prey as this pull can open, and returns how many that was.
pub fn Pool.hunt(edit self, place: Place, prey: Prey, pull: Size) -> Size {
  require place.height.is_home_to(prey)

  claim result * prey.pull <= pull
  claim @at(place).count(prey) == (old self).at(place).count(prey) - result
  claim every other: Place { other == place or @at(other) == (old self).at(other) }

  // It stops only when there are none left, or the pull won't open another.
  claim @at(place).count(prey) == 0 or (result + 1) * prey.pull > pull

  // The other prey there is left alone.
  claim every other: Prey {
    if other != prey and place.height.is_home_to(other) {
      @at(place).count(other) == (old self).at(place).count(other)
    }
  }

  @patches[place.index()].hunt(prey, pull)
}

// Lets the yearling at each of these places eat.
pub fn Pool.graze(edit self, yearlings: [Place]) {
  claim every place: Place {
    before = (old self).at(place)
    eaten = if yearlings.has(place) and before.mussels > 3 { 1 } else { 0 }
    @at(place) == Patch { ..before, mussels: before.mussels - eaten }
  }

  for place in places {
    if yearlings.has(place) { @patches[place.index()].graze() }
  }
}

// Lets the pool grow for one tide.
pub fn Pool.grow(edit self, tide: Size, hunted: [Place]) {
  claim every place: Place {
    if hunted.has(place) {
      @at(place).mussels == (old self).at(place).mussels and @at(place).spat == 0
    } else {
      is_crowded =
        places.any(other => other.steps_to(place) == 1 and (old self).at(other).mussels >= 6)
      has_spread((old self).at(place), @at(place), place.height, is_crowded)
    }
  }

  claim every place: Place {
    has_lost_or_regained_resident((old self).at(place).residents, @at(place), place.height, tide)
  }

  before = copy self
  for place in places {
    edit patch = @patches[place.index()]
    if hunted.has(place) {
      patch.spat = 0
    } else {
      patch.spread(place.height, before.is_beside_choked_bed(place))
    }

    patch.lose_or_regain_resident(place.height, tide)
  }
}

// Unless it was full, the bed has gained just one tide's growth, or two beside a choked bed, and
// all the growth that makes up a mussel has become one.
pub spec fn has_spread(before: Patch, after: Patch, height: Height, is_crowded: Bool) -> Bool {
  pace = habitat(height).spread_tides
  gained = if before.mussels == 8 { 0 } else if is_crowded { 2 } else { 1 }
  after.mussels * pace + after.spat == before.mussels * pace + before.spat + gained
    and after.mussels
      == before.mussels + if gained > 0 and before.spat + gained >= pace { 1 } else { 0 }
}

// A choked place has lost one of the residents that it had. Any other has gained one if that was
// due and there was room.
pub spec fn has_lost_or_regained_resident(
  had: Int,
  after: Patch,
  height: Height,
  tide: Int,
) -> Bool {
  home = habitat(height)
  after.residents
    == if after.mussels >= 6 {
      max(had - 1, 0)
    } else if had < home.room and tide % home.return_tides == 0 {
      had + 1
    } else {
      had
    }
}

fn Pool.is_beside_choked_bed(self, place: Place) -> Bool {
  places.any(other => other.steps_to(place) == 1 and @at(other).is_choked())
}

fn Patch.spread(edit self, height: Height, is_beside_choked_bed: Bool) {
  if @mussels == max_bed { return }
  @spat += if is_beside_choked_bed { 2 } else { 1 }
  pace = habitat(height).spread_tides
  if @spat >= pace {
    @mussels += 1
    @spat -= pace
  }
}

fn Patch.lose_or_regain_resident(edit self, height: Height, tide: Size) {
  home = habitat(height)
  if @is_choked() {
    if @residents > 0 { @residents -= 1 }
  } else if @residents < home.room and tide % home.return_tides == 0 {
    @residents += 1
  }
}
