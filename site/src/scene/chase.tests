import ../rules/route { Route }

test "the replay's cyclists are at the ghost's place and the rider's" {
  var ride = Ride(Route(1), :brisk)
  ride.continue_to(4.0, :braking)

  // In three seconds the ghost goes 25 m, and the rider averages 23.205 km/h.
  expect ghost_at(ride, 3.0).meter.is_near(25.0, 1e-9)
  expect rider_at(ride, 3.0).meter.is_near(19.3375, 1e-9)
}

test "the ghost pedals up to the finish, and then stands on the line with its pedals still" {
  ride = Ride(Route(1), :steady)
  expect ghost_at(ride, 138.0).crank < ghost_at(ride, 138.2).crank
  expect ghost_at(ride, 138.24) == ghost_at(ride, 300.0) and ghost_at(ride, 300.0).meter == 960.0
}
