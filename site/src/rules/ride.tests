import ./route { start_of }
import ./sample_rides { ridden }

test "a second of pedaling adds 1.5 km/h, of coasting takes 1, and of braking takes 4.5" {
  var ride = Ride(Route(1), :steady)
  for (effort, speed) in [(Effort.pedaling, 26_500), (:coasting, 25_500), (:braking, 21_000)] {
    for _ in 0..50 { ride.tick(effort) }
    expect ride.bicycle().speed == speed
  }
}

test "a climb slows a coasting bicycle more than the level does, and a descent speeds it up" {
  route = Route(u16(each(0..5)))
  quarter = (start_of(2) - start_of(1)) / 4
  (up, down) = if route.stretches[1].steepness > 0 { (1, 3) } else { (3, 1) }
  climbing = Bicycle { distance: start_of(1) + up * quarter, speed: 25_000 }
  descending = Bicycle { distance: start_of(1) + down * quarter, speed: 25_000 }
  expect climbing.next(route, :coasting).speed < 24_980
  expect descending.next(route, :coasting).speed > 25_000
}

test "the speedometer goes after six seconds, before even a sprinter has left the lane" {
  var ride = Ride(Route(1), :brisk)
  while ride.has_speedometer() { ride.tick(:pedaling) }
  expect ride.ticks() == 300 and ride.bicycle().distance < lane_length
}

test "a ride ends whatever the rider does, and then records no more" {
  effort = each(Effort.pedaling, Effort.coasting, Effort.braking)
  var ride = ridden(Route(2), _ => effort)
  ticks = ride.ticks()
  ride.tick(:pedaling)
  expect ride.is_finished() and ride.ticks() == ticks
}

test "a ride is the same at any frame rate" {
  frames_per_second = each(4, 60, 144)
  var ride = Ride(Route(1), :steady)
  for frame in 0..=2 * frames_per_second {
    ride.continue_to(1s * frame / frames_per_second, :pedaling)
  }

  expect ride.ticks() == 100 and ride.bicycle().speed == 28_000
}

test "the rider's place moves evenly before the start and between ticks" {
  var ride = Ride(Route(1), :brisk)
  ride.continue_to(1s, :braking)
  expect ride.meter_at(-3.0).is_near(-25.0, 1e-9)
  expect ride.meter_at(0.03).is_near((29_910.0 + 29_820.0 / 2.0) / 180_000.0, 1e-9)
}

test "a place on the road leads back to the time when the rider was there" {
  ride = ridden(Route(2), it => if it.speed < 25_000 { :pedaling } else { :coasting })
  expect ride.time_at(ride.meter_at(40.0)) == 40.0
  expect ride.time_at(-5.0) == 0.0 and ride.time_at(5000.0) == ride.duration()
  expect ride.seconds_pedaled(5.0) == 2.0
}

test "the rider has finished from the moment when they cross the line" {
  ride = ridden(Route(7), _ => :pedaling)
  end = ride.duration()
  expect ride.is_finished_at(end) and not ride.is_finished_at(end - 0.02)
  expect ride.meter_at(end - 0.001) > 960.0 and ride.is_finished_at(end - 0.001)
}

// The speed at each tick of a whole ride, worked out from the hills and no scenery. The
// rider goes round `efforts`, and holds each for a second.
fn plain_speeds(first: Int, hills: [Int], efforts: [Effort]) -> List<Int> {
  meter = 180_000
  var speeds: List<Int> = [first], speed = first, distance = 0
  while distance < 960 * meter {
    push = match efforts[(speeds.size - 1) / 50 % efforts.size] {
      :pedaling => 30
      :coasting => -20
      :braking => -90
    }

    // A hill's slope is a triangle wave, with its peak at 15 m and its trough at 45 m.
    steepness = if distance < 60 * meter { 0 } else { hills[distance / (60 * meter) - 1] }
    wave = ((distance + 45 * meter) % (60 * meter) - 30 * meter).abs() - 15 * meter
    speed = (speed + push - steepness * wave / (15 * meter) * 7 / 10).clamp(5_000, 50_000)
    distance += speed
    speeds.push(speed)
  }

  speeds
}

test "a whole ride, frame by frame, matches a plain model" (seed: u16, pace: Pace, more: [Effort]) {
  efforts: List<Effort> = [:pedaling, :coasting] + more
  var ride = Ride(Route(seed), pace), frame = 0
  while not ride.is_finished() {
    ride.continue_to(125ms * (frame + 1), efforts[frame / 8 % efforts.size])
    frame += 1
  }

  hills = ride.route.stretches.map(it => Int(it.steepness))
  first = [20_000, 25_000, 30_000][Int(pace)]
  expect ride.track.map(it => Int(it.speed)) == plain_speeds(first, hills, efforts)
}

test "the rider's place moves at the bicycle's own speed, all along the road" (seed: u16) {
  ride = ridden(Route(seed), it => if it.speed < 25_000 { :pedaling } else { :coasting })
  for tick in 0..ride.ticks() by 7 {
    halfway = F64(ride.track[tick].distance + ride.track[tick + 1].distance) / 360_000.0
    expect ride.meter_at((F64(tick) + 0.5) / 50.0).is_near(halfway, 1e-9)
  }
}
