import ./rules/findings { Effect, Visit }
import ./rules/route { Route, stretch_length }
import ./rules/sample_rides { aiming_at, ridden }
import ./rules/scenery { Scenery }
import ./rules/units { steps_per_meter }

// The changes are for fields, sparse poplars, close poplars, walls and fog.
fn headline_for(changes: [Int]) -> Text {
  effects = List.filled_by(5, i => Effect { scenery: Scenery.all[i], change: changes[i] })
  headline(Findings { visits: [], effects })
}

test "the headline names the greatest hurry and the greatest dawdle, if there are any" {
  expect headline_for([900, 600, 0, -600, -900])
    == "You hurried in the open fields and dawdled in the fog."
  expect headline_for([800, -200, -200, -200, -200]) == "You hurried in the open fields."
  expect headline_for([200, 200, 200, 200, -800]) == "You dawdled in the fog."
  expect headline_for([400, 0, 0, 0, -400]) == "None of the scenery fooled you."
}

test "speed that's gained on the first hill isn't blamed on the open fields" {
  ride = aiming_at(it => if it.distance < 120 * steps_per_meter { 25_000 } else { 26_500 })
  expect headline(Findings.of(ride.route, ride.track)) == "No scenery clearly fooled you."
}

test "no headline blames a rider who changes speed only on hills" (seed: u16, aims: [u8]) {
  route = Route(seed)
  var wanted = 25_000
  ride = ridden(route, bicycle => {
    if route.stretch_at(bicycle.distance) is some(stretch) and not stretch.is_level() {
      // The aim is from 15 to 40 km/h, and the rider then holds whatever the hill left them with.
      aim = aims.get(bicycle.distance / stretch_length / 3) else 100
      wanted = bicycle.speed
      if bicycle.speed < 15_000 + 100 * Int(aim) { :pedaling } else { :braking }
    } else {
      if bicycle.speed < wanted { :pedaling } else { :coasting }
    }
  })

  expect not headline(Findings.of(route, ride.track)).starts_with("You ")
}

test "the headline blames no scenery for an unfair ride" {
  findings = Findings {
    visits: [Visit { index: 0, scenery: :fog, speed: 5_000 }],
    effects: [Effect { scenery: :fog, change: -9_000 }],
  }

  expect headline(findings) == "That ride strayed too far to test the scenery."
}

test "an effect that reads +0.5 km/h isn't called no clear effect" {
  effect = Effect { scenery: :fog, change: 460 }
  expect change(effect.change) == "+0.5 km/h" and effect.leaning().label != "No clear effect"
}

test "\"No clear effect\" stands beside every figure under 0.5 km/h, and beside no other" {
  for amount in -2_000..=2_000 {
    figure = change(amount).replace("+", "").replace("−", "").replace(" km/h", "").to_float()
      else panic("a change reads as a number")
    label = Effect { scenery: :fog, change: amount }.leaning().label
    expect (amount, label == "No clear effect") == (amount, figure < 0.5)
  }
}

expect [1_260, -50, -49].map(change) == ["+1.3 km/h", "−0.1 km/h", "0.0 km/h"]
expect [2.0, -0.3, 0.01].map(it => gap(it, "s")) == ["2.0 s ahead", "0.3 s behind", "side by side"]
