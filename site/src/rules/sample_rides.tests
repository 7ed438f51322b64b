// Rides for other tests to use. All are at 25 km/h.
import ./bicycle { Bicycle, Effort }
import ./ride { Ride }
import ./route { Route }

pub fn ridden(route: Route, choose: fn(Bicycle) -> Effort) -> Ride {
  var ride = Ride(route, :steady)
  while not ride.is_finished() { ride.tick(choose(ride.bicycle())) }
  ride
}
