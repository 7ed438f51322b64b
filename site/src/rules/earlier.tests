import ./findings { Visit }

fn note(edit logbook: EarlierRides, miss: Int, fog: Int, speed: Int = 25_000) {
  findings = Findings {
    visits: [Visit { index: 0, scenery: :fog, entry: speed, speed }],
    effects: [Effect { scenery: :fog, change: fog }, Effect { scenery: :walls, change: -fog }],
  }

  logbook.record(Score { miss, average_speed: speed }, findings)
}

test "the logbook averages each scenery over the fair rides, and knows the smallest miss" {
  var logbook = EarlierRides()
  note(edit logbook, 900, 2_000)
  note(edit logbook, 1_400, -600)
  note(edit logbook, 100, 9_000, speed: 50_000)
  expect logbook.entries.size == 2 and logbook.best_miss() == 900
  expect logbook.usual_effect(:fog)?.change == 700
  expect logbook.usual_effect(:walls)?.change == -700
}

expect EarlierRides().best_miss() is none and EarlierRides().usual_effect(:fog) is none
