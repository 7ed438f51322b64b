// Rides for other tests to use. All are at 25 km/h.
import ./bicycle { Bicycle, Effort }
import ./ride { Ride }
import ./route { Route, Stretch }

pub fn ridden(route: Route, choose: fn(Bicycle) -> Effort) -> Ride {
  var ride = Ride(route, :steady)
  while not ride.is_finished() { ride.tick(choose(ride.bicycle())) }
  ride
}

// A rider who always knows their speed, and keeps as close as they can to the one that they want.
pub fn ridden_at(route: Route, wanted: fn(Stretch?) -> Int) -> Ride {
  ridden(route, bicycle => {
    excess = bicycle.speed - wanted(route.stretch_at(bicycle.distance))
    if excess < 0 { :pedaling } else if excess > 100 { :braking } else { :coasting }
  })
}

// A rider on road 7 who pedals at each tick when below the speed that they want, and else coasts.
pub fn aiming_at(wanted: fn(Bicycle) -> Int) -> Ride {
  ridden(Route(7), it => if it.speed < wanted(it) { :pedaling } else { :coasting })
}
