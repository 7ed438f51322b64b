// A route is an opening lane, which isn't tested, and then fifteen stretches of the same length.
import random
import ./scenery { Scenery }
import ./units { steps_per_meter }

pub const stretch_count = 15
pub const stretch_meters = 60
pub const stretch_length = stretch_meters * steps_per_meter
pub const lane_length = stretch_length
pub const finish_line = lane_length + stretch_count * stretch_length

// A slope in thousandths, which is positive uphill.
pub type Grade = Int where -60 <= it <= 60

// A stretch with a positive steepness is a rise, and one with a negative steepness is a dip.
pub data Stretch { scenery: Scenery, steepness: Grade = 0 }

pub fn Stretch.is_level(self) -> Bool { @steepness == 0 }

// The seed also places what's only for looks, such as bends and flowers.
pub type Route { pub readonly seed: u16, pub readonly stretches: List<Stretch> }
  claim @stretches.size == stretch_count
  // Every kind of scenery appears three times, and two of those are level.
  claim every kind: Scenery { @stretches.count(it => it.scenery == kind) == 3 }
  claim every kind: Scenery {
    @stretches.count(it => it.scenery == kind and it.is_level()) == 2
  }
  // The scenery changes with every stretch.
  claim every i in 1..stretch_count { @stretches[i].scenery != @stretches[i - 1].scenery }
  // The level stretches come back in reverse order, so that a rider who slowly drifts off the pace
  // does so about equally in every kind of scenery.
  claim every i in 0..stretch_count {
    if @stretches[i].is_level() { @stretches[stretch_count - 1 - i] == @stretches[i] }
  }

pub fn Route.new(seed: u16) -> Route {
  var rng = random.new(seed)
  var kinds: List<Scenery> = [:fields, :sparse_poplars, :close_poplars, :walls, :fog]
  rng.shuffle(edit kinds)
  (a, b, c, d, e) = (kinds[0], kinds[1], kinds[2], kinds[3], kinds[4])
  prove kinds == [a, b, c, d, e]
  prove every kind: Scenery { kinds.count_of(kind) == 1 }
  prove every kind: Scenery {
    kind == a or kind == b or kind == c or kind == d or kind == e
  }

  // Each kind comes once before a hill, once on a hill and once after one.
  stretches: List<Stretch> = [
    level(a), hill(e, edit rng), level(b),
    level(c), hill(a, edit rng), level(d),
    level(e), hill(c, edit rng), level(e),
    level(d), hill(b, edit rng), level(c),
    level(b), hill(d, edit rng), level(a),
  ]

  Route { seed, stretches }
}

fn level(scenery: Scenery) -> Stretch { Stretch { scenery } }

fn hill(scenery: Scenery, edit rng: random.Rng) -> Stretch {
  claim result.scenery == scenery and not result.is_level()

  steepness = 40 + rng.below(21)
  Stretch { scenery, steepness: if rng.chance(0.6) { steepness } else { -steepness } }
}

pub spec fn Route.has_same_hills(self, other: Route) -> Bool {
  every i in 0..stretch_count { @stretches[i].steepness == other.stretches[i].steepness }
}

pub fn start_of(index: Int) -> Int { lane_length + index * stretch_length }

// This is none in the opening lane, and from the finish line on.
pub fn Route.stretch_at(self, distance: Int) -> Stretch? {
  if not (lane_length <= distance < finish_line) { return none }
  @stretches[(distance - lane_length) / stretch_length]
}

// A hill is steepest a quarter of the way along, and as steep the other way at three quarters. So
// it ends at the height where it began, and gives back the speed that it took.
pub fn Route.grade_at(self, distance: Int) -> Grade {
  stretch = @stretch_at(distance) else return 0
  along = (distance - lane_length) % stretch_length
  quarter = stretch_length / 4
  ramp = if along < quarter {
    along
  } else if along < 3 * quarter {
    2 * quarter - along
  } else {
    along - stretch_length
  }

  stretch.steepness * ramp / quarter
}
