// Estimates what each kind of scenery did to the rider, from the level stretches alone.
import json { Json }
import ./bicycle { Bicycle }
import ./route { Route, Stretch, lane_length, start_of, stretch_count, stretch_length }
import ./scenery { Scenery }
import ./units { fastest, slowest, steps_per_meter }

// The first part of a stretch isn't measured, since the rider is still taking in the change.
pub const settling_length = 15 * steps_per_meter

// This is the least that reads as 0.5 km/h. Anything less is too small to name.
const least_effect = 450

// One pass over a level stretch. `entry` is the speed at its first tick, and `speed` is the average
// over the part that's measured.
pub data Pass { key index: Int, scenery: Scenery, entry: Int, speed: Int }

// `change` is how much faster the rider went in this scenery than on level stretches as a whole.
pub data Effect { key scenery: Scenery, change: Int }
pub Effect is Json

// What one ride says of a scenery.
pub table RideVerdict | label: Str {
  hurried             | "Hurried"
  unconfirmed         | "Not confirmed"
  unclear             | "No clear effect"
  dawdled             | "Dawdled"
}

// The effects run from the greatest hurry to the greatest dawdle.
pub data Findings { passes: List<Pass>, effects: List<Effect> }

// Saved rides spell it that way.
pub Findings is Json { passes as "visits" }

pub fn Findings.of(route: Route, track: [Bicycle]) -> Findings {
  // A pass is over a level stretch, and is put down to that stretch's own scenery.
  claim every pass in result.passes {
    0 <= pass.index < stretch_count
      and route.stretches[pass.index] == Stretch { scenery: pass.scenery, steepness: 0 }
  }

  // Its entry speed is that of the first tick in the stretch.
  claim every pass in result.passes {
    track.first_where(it => is_in(pass.index, it))?.speed == pass.entry
  }

  // Its average is close to that, if the speed was held there.
  claim every pass in result.passes {
    if is_held(pass.index, track) { -450 < pass.speed - pass.entry < 450 }
  }

  // An effect is the average of its scenery's passes, less the average of them all.
  claim every effect in result.effects {
    effect.change
      == mean_speed(result.passes.filter(it => it.scenery == effect.scenery))
        - mean_speed(result.passes)
  }

  estimate(route, track.filter(it => is_on_level_stretch(route, it.distance)))
}

spec fn mean_speed(passes: [Pass]) -> Int {
  if passes.is_empty() { 0 } else { passes.map(it => it.speed).sum() / passes.size }
}

// Two rides that agree on the level stretches get the same findings, whatever happened on the hills
// and in the opening lane.
pub proof fn only_level_stretches_count(route: Route, a: [Bicycle], b: [Bicycle]) {
  require a.filter(it => is_on_level_stretch(route, it.distance))
    == b.filter(it => is_on_level_stretch(route, it.distance))
  claim Findings.of(route, a) == Findings.of(route, b)
}

// An effect alone can come from speed that was gained anywhere. So a scenery is named only if the
// speed changed in it, the same way on both passes.
pub fn Findings.verdict(self, effect: Effect) -> RideVerdict {
  spec own = @passes.filter(it => it.scenery == effect.scenery)
  claim (result == :hurried)
    == (own.size == 2 and every pass in own {
      pass.speed >= pass.entry + 450 and pass.speed >= mean_speed(@passes) + 450
    })

  claim (result == :dawdled)
    == (own.size == 2 and every pass in own {
      pass.speed <= pass.entry - 450 and pass.speed <= mean_speed(@passes) - 450
    })

  claim if result is :unconfirmed | :unclear {
    (result == :unclear) == (-450 < effect.change < 450)
  }

  own_passes = @passes.filter(it => it.scenery == effect.scenery)
  if own_passes.size == 2 and average(@passes.map(it => it.speed)) is some(usual) {
    if own_passes.all(it => it.speed - max(it.entry, usual) >= least_effect) { return :hurried }
    if own_passes.all(it => min(it.entry, usual) - it.speed >= least_effect) { return :dawdled }
  }

  if effect.change.abs() >= least_effect { :unconfirmed } else { :unclear }
}

// A rider whose speed varies by less than 0.45 km/h within each level stretch is never told that
// they hurried or dawdled, whatever they did on the hills.
pub proof fn a_held_speed_is_never_blamed(route: Route, track: [Bicycle]) {
  require every i, stretch in route.stretches {
    if stretch.steepness == 0 { is_held(i, track) }
  }

  spec found = Findings.of(route, track)
  claim every effect in found.effects { found.verdict(effect) is not (:hurried | :dawdled) }
}

pub spec fn is_held(index: Int, track: [Bicycle]) -> Bool {
  every a in track {
    every b in track {
      if is_in(index, a) and is_in(index, b) { a.speed - b.speed < 450 }
    }
  }
}

spec fn is_in(index: Int, bicycle: Bicycle) -> Bool {
  lane_length + index * stretch_length
    <= bicycle.distance
    < lane_length + (index + 1) * stretch_length
}

// A bicycle that's stuck at its lowest or highest speed can't show what the scenery did.
pub fn Findings.is_fair(self) -> Bool {
  claim result == every pass in @passes { 6_000 < pass.speed < 49_000 }

  @passes.all(pass => slowest + 1_000 < pass.speed < fastest - 1_000)
}

fn is_on_level_stretch(route: Route, distance: Int) -> Bool {
  claim result == any i in 0..stretch_count {
    route.stretches[i].steepness == 0 and start_of(i) <= distance < start_of(i + 1)
  }

  claim if result { route.grade_at(distance) == 0 }

  route.stretch_at(distance) is some(stretch) and stretch.is_level()
}

// Each scenery is compared with the rider's own average and not with the pace, since riding too
// fast everywhere says nothing about scenery.
fn estimate(route: Route, level_track: [Bicycle]) -> Findings {
  passes = passes_in(route, level_track)
  usual = average(passes.map(it => it.speed)) else return Findings { passes, effects: [] }
  effects = Scenery.all.filter_map(scenery => {
    speed = try average(passes.filter(it => it.scenery == scenery).map(it => it.speed))
    Effect { scenery, change: speed - usual }
  })

  Findings { passes, effects: effects.sorted_by(it => -it.change) }
}

fn passes_in(route: Route, track: [Bicycle]) -> List<Pass> {
  var passes = List<Pass>()
  for index, stretch in route.stretches {
    invariant every pass in passes {
      if is_held(pass.index, track) { -450 < pass.speed - pass.entry < 450 }
    }

    (from, to) = (start_of(index), start_of(index + 1))
    entering = track.first_where(it => from <= it.distance < to) else continue
    measured = track.filter(it => from + settling_length <= it.distance < to)
    speed = average(measured.map(it => Int(it.speed))) else continue
    prove if is_held(index, track) { -450 < speed - entering.speed < 450 } by {
      if is_held(index, track) {
        average_is_near(measured.map(it => Int(it.speed)), entering.speed)
      }
    }

    passes.push(Pass { index, scenery: stretch.scenery, entry: entering.speed, speed })
  }

  passes
}

pub fn average(numbers: [Int]) -> Int? {
  if numbers.is_empty() { none } else { numbers.sum() / numbers.size }
}

proof fn average_is_near(speeds: [Int], entry: Int) {
  require every speed in speeds { -450 < speed - entry < 450 }
  claim if not speeds.is_empty() { -450 < speeds.sum() / speeds.size - entry < 450 }
}
