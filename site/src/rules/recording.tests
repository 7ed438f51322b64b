test "any ride plays back tick for tick" (seed: u16, pace: Pace, more: [Effort]) {
  efforts: List<Effort> = [:pedaling, :coasting] + more
  var ride = Ride(Route(seed), pace)
  while not ride.is_finished() { ride.tick(efforts[ride.ticks() % efforts.size]) }
  expect Recording.of(ride).play(Route(seed), pace).track == ride.track
}

test "the first tick is in a byte's lowest bits, and the last byte may be part full" {
  var ride = Ride(Route(7), :steady)
  for effort in [Effort.pedaling, :coasting, :braking, :pedaling, :braking] { ride.tick(effort) }
  expect Recording.of(ride) == Recording { ticks: 5, efforts: [0b01_10_00_01, 0b10] }
}
