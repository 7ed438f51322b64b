import ./ride { Pace }
import ./route { Route }
import ./sample_rides { ridden }

test "the ghost holds the ride's own pace, whatever the rider does" {
  (pace, meters_in_36_seconds, finish) =
    each((Pace.easy, 200.0, 172.8), (Pace.steady, 250.0, 138.24), (Pace.brisk, 300.0, 115.2))
  var ride = Ride(Route(7), pace)
  ride.continue_to(40s, :pedaling)
  expect meter_at(ride, 0.0) == 0.0 and meter_at(ride, 36.0).is_near(meters_in_36_seconds, 1e-9)
  expect finish_time(ride).is_near(finish, 1e-9)
}

test "a rider who never pedals doesn't end up kilometers behind on a road of 960 m" {
  ride = ridden(Route(7), _ => :coasting)
  expect meter_at(ride, ride.duration()) == 960.0
}

test "the ghost has finished on the very tick when a rider at its pace would" {
  (pace, ticks) = each((Pace.easy, 8_640), (Pace.steady, 6_912), (Pace.brisk, 5_760))
  ride = Ride(Route(7), pace)
  expect has_finished(ride, seconds(ticks)) and not has_finished(ride, seconds(ticks - 1))
}
