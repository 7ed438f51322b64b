fn ride(miss: Int, fog: Int) -> EarlierRide {
  EarlierRide {
    miss,
    effects: [Effect { scenery: :fog, change: fog }, Effect { scenery: :walls, change: -fog }],
  }
}

test "earlier rides give each scenery's mean, and the smallest miss" {
  rides = EarlierRides { entries: [ride(900, 2_000), ride(1_400, -600)] }
  expect rides.best_miss() == 900
  expect rides.usual_effect(:fog)?.change == 700
  expect rides.usual_effect(:walls)?.change == -700
}

expect EarlierRides().best_miss() is none and EarlierRides().usual_effect(:fog) is none

test "a ride that was saved before passes had entry speeds still opens" {
  saved = """
    \{"entries":[\{"miss":1400,"effects":[\{"scenery":"sparse_poplars","change":153},
    \{"scenery":"walls","change":153},\{"scenery":"close_poplars","change":147},
    \{"scenery":"fog","change":147},\{"scenery":"fields","change":-602}]}]}
    """
  rides = read_earlier_rides(saved) else panic("it's readable")
  expect rides.entries.size == 1 and rides.best_miss() == 1_400
  expect Scenery.all.filter_map(it => rides.usual_effect(it)?.change) == [-602, 153, 147, 153, 147]
}

test "one earlier ride that can't be read loses no others" {
  saved = `{"entries":[{"miss":800,"effects":[]},{"miss":"?"},null,{"miss":900,"effects":[]}]}`
  expect read_earlier_rides(saved)?.entries.map(it => it.miss) == [800, 900]
}
