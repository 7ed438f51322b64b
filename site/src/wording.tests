import ./rules/findings { Effect, Visit }
import ./rules/route { Route, stretch_length }
import ./rules/sample_rides { aiming_at, ridden }
import ./rules/scenery { Scenery }
import ./rules/units { steps_per_meter }

// The changes are for fields, sparse poplars, close poplars, walls and fog, and add up to nothing.
// Each is made within its scenery, unless the speed was `carried` into it.
fn findings_for(changes: [Int], carried: List<Scenery> = []) -> Findings {
  effects = List.filled_by(5, i => Effect { scenery: Scenery.all[i], change: changes[i] })
  visits = List.filled_by(10, index => {
    (scenery, speed) = (Scenery.all[index % 5], 25_000 + changes[index % 5])
    Visit { index, scenery, entry: if carried.has(scenery) { speed } else { 25_000 }, speed }
  })

  Findings { visits, effects }
}

fn headline_for(changes: [Int], carried: List<Scenery> = []) -> Text {
  headline(findings_for(changes, carried: carried))
}

test "the headline names the greatest hurry and the greatest dawdle, if there are any" {
  expect headline_for([900, 600, 0, -600, -900])
    == "You hurried in the open fields and dawdled in the fog."
  expect headline_for([800, -200, -200, -200, -200]) == "You hurried in the open fields."
  expect headline_for([200, 200, 200, 200, -800]) == "You dawdled in the fog."
  expect headline_for([400, 0, 0, 0, -400]) == "None of the scenery fooled you."
}

test "the headline passes over a scenery that isn't confirmed, however great its effect" {
  changes = [900, 600, 0, -600, -900]
  expect headline_for(changes, carried: [:fields, :fog])
    == "You hurried past the sparse poplars and dawdled between the walls."
  expect headline_for(changes, carried: [:walls, :fog]) == "You hurried in the open fields."
  expect headline_for(changes, carried: [:fields, :sparse_poplars, :walls, :fog])
    == "No scenery clearly fooled you."
}

test "speed that's gained on the first hill isn't blamed on the open fields" {
  ride = aiming_at(it => if it.distance < 120 * steps_per_meter { 25_000 } else { 26_500 })
  expect headline(Findings.of(ride.route, ride.track)) == "No scenery clearly fooled you."
}

test "no headline blames a rider who changes speed only on hills" (seed: u16, aims: [u8]) {
  route = Route(seed)
  var wanted = 25_000
  ride = ridden(route, bicycle => {
    if route.stretch_at(bicycle.distance) is some(stretch) and not stretch.is_level() {
      // The aim is from 15 to 40 km/h, and the rider then holds whatever the hill left them with.
      aim = aims.get(bicycle.distance / stretch_length / 3) else 100
      wanted = bicycle.speed
      if bicycle.speed < 15_000 + 100 * Int(aim) { :pedaling } else { :braking }
    } else {
      if bicycle.speed < wanted { :pedaling } else { :coasting }
    }
  })

  expect not headline(Findings.of(route, ride.track)).starts_with("You ")
}

test "the headline blames no scenery for an unfair ride" {
  findings = Findings {
    visits: [Visit { index: 0, scenery: :fog, entry: 5_000, speed: 5_000 }],
    effects: [Effect { scenery: :fog, change: -9_000 }],
  }

  expect headline(findings) == "That ride strayed too far to test the scenery."
}

test "an effect that reads +0.5 km/h isn't called no clear effect" {
  findings = findings_for([460, 0, 0, 0, -460])
  effect = findings.effects[0]
  expect change(effect.change) == "+0.5 km/h" and findings.leaning(effect).label == "Hurried"
}

test "\"No clear effect\" stands beside every figure under 0.5 km/h, and beside no other" {
  for amount in -2_000..=2_000 {
    figure = change(amount).replace("+", "").replace("−", "").replace(" km/h", "").to_float()
      else panic("a change reads as a number")
    for carried in [Scenery.fields, Scenery.fog] {
      findings = findings_for([amount, 0, 0, 0, -amount], carried: [carried])
      label = findings.leaning(findings.effects[0]).label
      expect (amount, label == "No clear effect") == (amount, figure < 0.5)
    }
  }
}

expect [1_260, -50, -49].map(change) == ["+1.3 km/h", "−0.1 km/h", "0.0 km/h"]
expect [2.0, -0.3, 0.01].map(it => gap(it, "s")) == ["2.0 s ahead", "0.3 s behind", "side by side"]
