import ./rules/findings { Effect, Pass }
import ./rules/logbook { Entry, Logbook }
import ./rules/patterns { patterns_at }
import ./rules/ride { Pace }
import ./rules/route { Route, stretch_length }
import ./rules/sample_logbooks { after_ride, morning, three_roads, without }
import ./rules/sample_rides { aiming_at, ridden }
import ./rules/saved_ride { SavedRide }
import ./rules/scenery { Scenery }
import ./rules/units { steps_per_meter }

// The changes are for fields, sparse poplars, close poplars, walls and fog, and add up to nothing.
// Each is made within its scenery, unless the speed was `carried` into it.
fn findings_for(changes: [Int], carried: List<Scenery> = []) -> Findings {
  effects = List.filled_by(5, i => Effect { scenery: Scenery.all[i], change: changes[i] })
  passes = List.filled_by(10, index => {
    (scenery, speed) = (Scenery.all[index % 5], 25_000 + changes[index % 5])
    Pass { index, scenery, entry: if carried.has(scenery) { speed } else { 25_000 }, speed }
  })

  Findings { passes, effects }
}

fn headline_for(changes: [Int], carried: List<Scenery> = []) -> Text {
  headline(findings_for(changes, carried: carried))
}

test "the headline names the greatest hurry and the greatest dawdle, if there are any" {
  expect headline_for([900, 600, 0, -600, -900])
    == "You hurried in the open fields and dawdled in the fog."
  expect headline_for([800, -200, -200, -200, -200]) == "You hurried in the open fields."
  expect headline_for([200, 200, 200, 200, -800]) == "You dawdled in the fog."
  expect headline_for([400, 0, 0, 0, -400]) == "None of the scenery fooled you."
}

test "the headline passes over a scenery that isn't confirmed, however great its effect" {
  changes = [900, 600, 0, -600, -900]
  expect headline_for(changes, carried: [:fields, :fog])
    == "You hurried past the sparse poplars and dawdled between the walls."
  expect headline_for(changes, carried: [:walls, :fog]) == "You hurried in the open fields."
  expect headline_for(changes, carried: [:fields, :sparse_poplars, :walls, :fog])
    == "No scenery clearly fooled you."
}

test "speed that's gained on the first hill isn't blamed on the open fields" {
  ride = aiming_at(it => if it.distance < 120 * steps_per_meter { 25_000 } else { 26_500 })
  expect headline(Findings.of(ride.route, ride.track)) == "No scenery clearly fooled you."
}

fn ride_changing_on_hills(route: Route, aims: [u8]) -> Ride {
  var wanted = 25_000
  ridden(route, bicycle => {
    if route.stretch_at(bicycle.distance) is some(stretch) and not stretch.is_level() {
      // The aim is from 15 to 40 km/h, and the rider then holds whatever the hill left them with.
      aim = aims.get(bicycle.distance / stretch_length / 3) else 100
      wanted = bicycle.speed
      if bicycle.speed < 15_000 + 100 * Int(aim) { :pedaling } else { :braking }
    } else {
      if bicycle.speed < wanted { :pedaling } else { :coasting }
    }
  })
}

test "no headline blames a rider who changes speed only on hills" (seed: u16, aims: [u8]) {
  route = Route(seed)
  ride = ride_changing_on_hills(route, aims)
  expect not headline(Findings.of(route, ride.track)).starts_with("You ")
}

test "the headline blames no scenery for an unfair ride" {
  findings = Findings {
    passes: [Pass { index: 0, scenery: :fog, entry: 5_000, speed: 5_000 }],
    effects: [Effect { scenery: :fog, change: -9_000 }],
  }

  expect headline(findings) == "That ride strayed too far to test the scenery."
}

test "an effect that reads +0.5 km/h isn't called no clear effect" {
  findings = findings_for([460, 0, 0, 0, -460])
  effect = findings.effects[0]
  expect change(effect.change) == "+0.5 km/h" and findings.verdict(effect).label == "Hurried"
}

test "\"No clear effect\" stands beside every figure under 0.5 km/h, and beside no other" {
  for amount in -2_000..=2_000 {
    figure = change(amount).replace("+", "").replace("−", "").replace(" km/h", "").to_float()
      else panic("a change reads as a number")
    for carried in [Scenery.fields, Scenery.fog] {
      findings = findings_for([amount, 0, 0, 0, -amount], carried: [carried])
      label = findings.verdict(findings.effects[0]).label
      expect (amount, label == "No clear effect") == (amount, figure < 0.5)
    }
  }
}

expect [1_260, -50, -49].map(change) == ["+1.3 km/h", "−0.1 km/h", "0.0 km/h"]
expect [2.0, -0.3, 0.01].map(it => gap(it, "s")) == ["2.0 s ahead", "0.3 s behind", "side by side"]

fn reading(logbook: Logbook, scenery: Scenery, pace: Pace = :steady) -> Text {
  pattern = patterns_at(logbook, pace)[Int(scenery)]
  "{change(pattern.mean)} | {tally(pattern)} | {pattern.verdict().label}"
}

fn summary(logbook: Logbook, pace: Pace = :steady) -> Text {
  closest = logbook.best_miss(pace) else panic("this pace has rides")
  "{logbook_headline(patterns_at(logbook, pace))} | {speed(closest)}"
}

test "a scenery gets its verdict on the third road" {
  var logbook = after_ride(after_ride(Logbook([]), :fog_hurrier, 7), :fog_hurrier, 8)
  expect reading(logbook, :fog)
    == "+2.0 km/h | Hurried on 2, dawdled on 0, of 2 roads | Too few roads"
  expect summary(logbook).starts_with("Ride 1 more road to see what holds. |")

  logbook = after_ride(logbook, :fog_hurrier, 9)
  expect Scenery.all.map(it => reading(logbook, it)) == [
    "0.0 km/h | Hurried on 0, dawdled on 0, of 3 roads | No pattern",
    "0.0 km/h | Hurried on 0, dawdled on 0, of 3 roads | No pattern",
    "0.0 km/h | Hurried on 0, dawdled on 0, of 3 roads | No pattern",
    "−1.9 km/h | Hurried on 0, dawdled on 3, of 3 roads | Usually dawdled",
    "+2.0 km/h | Hurried on 3, dawdled on 0, of 3 roads | Usually hurried",
  ]
  expect summary(logbook) == "You usually hurry in the fog and dawdle between the walls. | 0.7 km/h"
}

test "repeats change only the closest ride, until the earliest is forgotten" {
  var logbook = after_ride(after_ride(three_roads(), :fog_dawdler, 7), :pace_keeper, 7)
  expect patterns_at(logbook, :steady) == patterns_at(three_roads(), :steady)
  expect summary(logbook) == "You usually hurry in the fog and dawdle between the walls. | 0.1 km/h"

  logbook = without(logbook, "fog_hurrier 7 steady")
  expect reading(logbook, :fog) == "+0.7 km/h | Hurried on 2, dawdled on 1, of 3 roads | No pattern"
  expect summary(logbook) == "No scenery keeps fooling you. | 0.1 km/h"
}

test "a dawdle cancels a hurry" {
  logbook = after_ride(three_roads(), :fog_dawdler, 10)
  expect reading(logbook, :fog) == "+1.0 km/h | Hurried on 3, dawdled on 1, of 4 roads | No pattern"
  expect reading(after_ride(logbook, :fog_hurrier, 11), :fog)
    == "+1.2 km/h | Hurried on 4, dawdled on 1, of 5 roads | Usually hurried"
}

test "three hurries are a pattern in twelve roads, but not in thirteen" {
  var logbook = three_roads()
  for seed in 10..=18 { logbook = after_ride(logbook, :pace_keeper, u16(seed)) }
  expect reading(logbook, :fog)
    .ends_with("| Hurried on 3, dawdled on 0, of 12 roads | Usually hurried")
  expect reading(after_ride(logbook, :pace_keeper, 19), :fog).ends_with(" of 13 roads | No pattern")
}

test "each pace is judged by itself" {
  logbook = after_ride(three_roads(), :fog_hurrier, 7, pace: :brisk, at: morning - 365 * 24h)
  expect summary(logbook, pace: :brisk) == "Ride 2 more roads to see what holds. | 0.8 km/h"
  expect reading(logbook, :fog, pace: :brisk).ends_with(", of 1 road | Too few roads")
  expect patterns_at(logbook, :steady) == patterns_at(three_roads(), :steady)
  expect patterns_at(logbook, :easy) == []
}

test "either half of the logbook's headline can stand alone" {
  fog = Pattern { scenery: :fog, changes: [0, 0, 0], mean: 0, hurries: 0, dawdles: 0 }
  expect logbook_headline([Pattern { ..fog, hurries: 3 }]) == "You usually hurry in the fog."
  expect logbook_headline([Pattern { ..fog, dawdles: 3 }]) == "You usually dawdle in the fog."
}

test "no road adds to the tally of a rider who changes speed only on hills" (seed: u8, aims: [u8]) {
  logbook = Logbook(List.filled_by(3, i => i).filter_map(i => {
    ride = ride_changing_on_hills(Route(u16(i + seed)), aims)
    Entry.of("{i}", try SavedRide.of(ride, i, morning))
  }))

  expect patterns_at(logbook, :steady).all(it => it.hurries == 0 and it.dawdles == 0)
  expect not logbook_headline(patterns_at(logbook, :steady)).starts_with("You ")
}
