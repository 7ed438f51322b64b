// The shape of the land and the air over it, in meters.
import ../rules/route { Route, Stretch, start_of, stretch_meters }
import ../rules/scenery { Scenery }
import ../rules/units { meters, steps_per_meter }
import ./curves { blend, ease, whole }

fn stretch_at(route: Route, meter: F64) -> Stretch? {
  route.stretch_at(whole(meter) * steps_per_meter)
}

pub fn scenery_at(route: Route, meter: F64) -> Scenery? {
  claim every i, stretch in route.stretches {
    if 60 * i + 60 <= whole(meter) < 60 * i + 120 { result == stretch.scenery }
  }

  claim if whole(meter) < 60 or whole(meter) >= 960 { result is none }

  stretch_at(route, meter)?.scenery
}

// How far the middle of the road has wandered to the right.
pub fn bend(route: Route, meter: F64) -> F64 {
  phase = F64(route.seed % 100)
  9.0 * (meter / 95.0 + phase).sin() + 1.2 * (meter / 37.0 + 2.0 * phase).sin()
}

// This adds up the grades that the bicycle feels.
pub fn height(route: Route, meter: F64) -> F64 {
  stretch = stretch_at(route, meter) else return 0.0
  length = F64(stretch_meters)
  quarter = length / 4.0
  along = meter.floor_mod(length)
  quarters = min(along, length - along) / quarter
  share = if quarters < 1.0 { quarters.powi(2) / 2.0 } else { 1.0 - (2.0 - quarters).powi(2) / 2.0 }
  F64(stretch.steepness) / 1000.0 * quarter * share
}

table mist_in(scenery: Scenery?) -> F64 {
  some(:fog)    => 1.0
  some(:fields) => 0.0
  _             => 0.12
}

// The air changes over this many meters at the start of a stretch, which aren't measured.
pub const changing_meters = 14.0

// From 0 in the clearest air to 1 in fog.
pub fn mist(route: Route, meter: F64) -> F64 {
  length = F64(stretch_meters)
  before = mist_in(scenery_at(route, meter - length))
  blend(
    before,
    mist_in(scenery_at(route, meter)),
    ease(meter.floor_mod(length), 0.0, changing_meters),
  )
}

// Where the next stretch of fog begins. It's still the next until its air has closed in.
pub fn next_fog(route: Route, meter: F64) -> F64? {
  for index, stretch in route.stretches {
    edge = meters(start_of(index))
    if stretch.scenery == :fog and meter < edge + changing_meters { return edge }
  }

  none
}
