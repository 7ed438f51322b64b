// Estimates what each kind of scenery did to the rider, from the level stretches alone.
import json { Json }
import ./bicycle { Bicycle }
import ./route { Route, Stretch, start_of, stretch_count }
import ./scenery { Scenery }
import ./units { fastest, slowest, steps_per_meter }

// The first part of a stretch isn't measured, since the rider is still taking in the change.
pub const settling_length = 15 * steps_per_meter

// An effect of less than half a km/h is too small to name.
const least_effect = 500

// The average speed on one level stretch.
pub data Visit { key index: Int, scenery: Scenery, speed: Int }

// `change` is how much faster the rider went in this scenery than on level stretches as a whole.
pub data Effect { key scenery: Scenery, change: Int }
pub Effect is Json

pub table Leaning | label: Str {
  hurried         | "Hurried"
  unclear         | "No clear effect"
  dawdled         | "Dawdled"
}

pub fn Effect.leaning(self) -> Leaning {
  if @change >= least_effect {
    :hurried
  } else if @change <= -least_effect {
    :dawdled
  } else {
    :unclear
  }
}

// The effects run from the greatest hurry to the greatest dawdle.
pub data Findings { visits: List<Visit>, effects: List<Effect> }

pub fn Findings.of(route: Route, track: [Bicycle]) -> Findings {
  // A visit is to a level stretch, and is put down to that stretch's own scenery.
  claim every visit in result.visits {
    0 <= visit.index < stretch_count
      and route.stretches[visit.index] == Stretch { scenery: visit.scenery, steepness: 0 }
  }

  // An effect is the average of its scenery's visits, less the average of them all.
  claim every effect in result.effects {
    effect.change
      == mean_speed(result.visits.filter(it => it.scenery == effect.scenery))
        - mean_speed(result.visits)
  }

  estimate(route, track.filter(it => is_on_level_stretch(route, it.distance)))
}

spec fn mean_speed(visits: [Visit]) -> Int {
  if visits.is_empty() { 0 } else { visits.map(it => it.speed).sum() / visits.size }
}

// Two rides that agree on the level stretches get the same findings, whatever happened on the hills
// and in the opening lane.
pub proof fn only_level_stretches_count(route: Route, a: [Bicycle], b: [Bicycle]) {
  require a.filter(it => is_on_level_stretch(route, it.distance))
    == b.filter(it => is_on_level_stretch(route, it.distance))
  claim Findings.of(route, a) == Findings.of(route, b)
}

// A rider whose speed varies by less than 0.45 km/h within each level stretch is never told that
// they hurried or dawdled, whatever they did on the hills.
pub proof fn a_held_speed_is_never_blamed(route: Route, track: [Bicycle]) {
  require every i, stretch in route.stretches {
    every a in track {
      every b in track {
        if stretch.steepness == 0 and is_in(i, a) and is_in(i, b) { a.speed - b.speed < 450 }
      }
    }
  }

  spec found = Findings.of(route, track)
  claim every effect in found.effects { effect.leaning() is not (:hurried | :dawdled) }
}

spec fn is_in(index: Int, bicycle: Bicycle) -> Bool {
  start_of(index) <= bicycle.distance < start_of(index + 1)
}

// A bicycle that's stuck at its lowest or highest speed can't show what the scenery did.
pub fn Findings.is_fair(self) -> Bool {
  claim result == every visit in @visits { 6_000 < visit.speed < 49_000 }

  @visits.all(visit => slowest + 1_000 < visit.speed < fastest - 1_000)
}

fn is_on_level_stretch(route: Route, distance: Int) -> Bool {
  claim result == any i in 0..stretch_count {
    route.stretches[i].steepness == 0 and start_of(i) <= distance < start_of(i + 1)
  }

  claim if result { route.grade_at(distance) == 0 }

  route.stretch_at(distance) is some(stretch) and stretch.is_level()
}

// Each scenery is compared with the rider's own average and not with the pace, since riding too
// fast everywhere says nothing about scenery.
fn estimate(route: Route, level_track: [Bicycle]) -> Findings {
  visits = visits_in(route, level_track)
  usual = average(visits.map(it => it.speed)) else return Findings { visits, effects: [] }
  effects = Scenery.all.filter_map(scenery => {
    speed = try average(visits.filter(it => it.scenery == scenery).map(it => it.speed))
    Effect { scenery, change: speed - usual }
  })

  Findings { visits, effects: effects.sorted_by(it => -it.change) }
}

fn visits_in(route: Route, track: [Bicycle]) -> List<Visit> {
  var visits = List<Visit>()
  for index, stretch in route.stretches {
    (from, to) = (start_of(index) + settling_length, start_of(index + 1))
    measured = track.filter(it => from <= it.distance < to)
    speed = average(measured.map(it => Int(it.speed))) else continue
    visits.push(Visit { index, scenery: stretch.scenery, speed })
  }

  visits
}

pub fn average(numbers: [Int]) -> Int? {
  if numbers.is_empty() { none } else { numbers.sum() / numbers.size }
}
