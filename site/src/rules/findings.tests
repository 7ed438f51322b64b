import ./bicycle { Effort }
import ./sample_rides { ridden, ridden_at, track_of, with_fog }

fn changes(findings: Findings) -> List<Int> { findings.effects.map(it => it.change) }

test "each scenery is compared with the rider's own average on the level" {
  route = Route(7)
  track = track_of(meter => match route.stretch_at(meter * steps_per_meter)?.scenery {
    some(:fog) => 31_000
    some(:walls) => 26_000
    else => 28_000
  })

  findings = Findings.of(route, track)
  expect changes(findings) == [2_800, -200, -200, -200, -2_200]
  expect findings.effects[0].scenery == :fog and findings.effects[4].scenery == :walls
  expect findings.passes.map(it => it.index) == [0, 2, 3, 5, 6, 8, 9, 11, 12, 14]
}

test "speed in the lane, on a hill or in a stretch's first 15 m is no effect" {
  track = track_of(meter => {
    is_left_out = meter < 60 or 120 <= meter < 180 or 240 <= meter < 255
    if is_left_out { 45_000 } else { 25_000 }
  })

  expect changes(Findings.of(Route(7), track)) == [0, 0, 0, 0, 0]
}

test "the rest of a level stretch counts, from its 16th meter to its last" {
  burst = each(255, 299)
  track = track_of(meter => if meter == burst { 34_000 } else { 25_000 })
  expect changes(Findings.of(Route(7), track)) == [80, -20, -20, -20, -20]
}

test "a drift that's the same in every meter isn't blamed on any scenery" {
  track = track_of(meter => 20_000 + 10 * meter)
  expect changes(Findings.of(Route(u16(each(0..10))), track)) == [0, 0, 0, 0, 0]
}

test "a rider who hurries in fog and dawdles between walls is found out" {
  ride = ridden_at(Route(u16(each(0..5))), stretch => match stretch?.scenery {
    some(:fog) => 27_000
    some(:walls) => 23_000
    else => 25_000
  })

  findings = Findings.of(ride.route, ride.track)
  expect findings.effects.map(it => findings.verdict(it))
    == [:hurried, :unclear, :unclear, :unclear, :dawdled]
  expect findings.effects[0].scenery == :fog and findings.effects[4].scenery == :walls
  expect findings.is_fair()
}

// The speeds are given for a hurry, and are also tried as far below 25 km/h, for a dawdle.
fn check_fog(first: (Int, Int), second: (Int, Int), expected: RideVerdict) {
  above = with_fog(first, second)
  expect above.effects[0].scenery == :fog and above.verdict(above.effects[0]) == expected

  below = with_fog((50_000 - first.0, 50_000 - first.1), (50_000 - second.0, 50_000 - second.1))
  expect below.effects[4].scenery == :fog
  expect below.verdict(below.effects[4]) == if expected == :hurried { :dawdled } else { expected }
}

test "each pass has to be 0.45 km/h beyond its own entry speed" {
  check_fog((26_550, 27_000), (26_550, 27_000), :hurried)
  check_fog((26_551, 27_000), (26_550, 27_000), :unconfirmed)
  check_fog((26_550, 27_000), (26_551, 27_000), :unconfirmed)
}

// The average of all ten is 25.3 km/h.
test "each pass has to be 0.45 km/h beyond the average of all ten" {
  check_fog((25_000, 27_250), (25_000, 25_750), :hurried)
  check_fog((25_000, 27_251), (25_000, 25_749), :unconfirmed)
  check_fog((25_000, 25_749), (25_000, 27_251), :unconfirmed)
}

test "a small effect is unclear, however much the speed changed in the scenery" {
  check_fog((20_000, 25_550), (20_000, 25_550), :unclear)
}

test "a pass's entry speed is that of the first tick in its stretch" {
  track = [(-1, 21_000), (0, 22_000), (1, 23_000), (settling_length, 24_000)].map(
    ((along, speed)) => Bicycle { distance: start_of(2) + along, speed }
  )
  expect Findings.of(Route(7), track).passes
    == [Pass { index: 2, scenery: :fog, entry: 22_000, speed: 24_000 }]
}

test "a ride with no pedaling, or nothing else, is no fair test" {
  effort = each(Effort.coasting, Effort.pedaling)
  ride = ridden(Route(3), _ => effort)
  expect not Findings.of(ride.route, ride.track).is_fair()
}

test "one level stretch within 1 km/h of either limit makes a ride unfair" {
  (speed, is_fair) = each((6_000, false), (6_001, true), (48_999, true), (49_000, false))
  from = each(60, 420, 900)
  track = track_of(meter => if from <= meter < from + 60 { speed } else { 25_000 })
  expect Findings.of(Route(7), track).is_fair() == is_fair
}

test "reaching a limit in the lane, on a hill or for part of a stretch leaves a ride fair" {
  limit = each(5_000, 50_000)
  (from, to) = each((0, 60), (120, 180), (180, 230))
  track = track_of(meter => if from <= meter < to { limit } else { 25_000 })
  expect Findings.of(Route(7), track).is_fair()
}

// The table has a column for each pass.
test "any finished ride has two passes and an effect for each scenery" (seed: u16, effort: Effort) {
  ride = ridden(Route(seed), _ => effort)
  findings = Findings.of(ride.route, ride.track)
  for scenery in Scenery.all {
    expect findings.passes.count(it => it.scenery == scenery) == 2
    expect findings.effects.count(it => it.scenery == scenery) == 1
  }
}

expect Findings.of(Route(1), []) == Findings { passes: [], effects: [] }
