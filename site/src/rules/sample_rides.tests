// Rides for other tests to use. They are at 25 km/h unless they take a pace.
import ./bicycle { Bicycle, Effort }
import ./findings { Findings }
import ./ride { Pace, Ride }
import ./route { Route, Stretch }
import ./units { steps_per_meter }

pub fn ridden(route: Route, choose: fn(Bicycle) -> Effort) -> Ride {
  var ride = Ride(route, :steady)
  while not ride.is_finished() { ride.tick(choose(ride.bicycle())) }
  ride
}

// A rider who always knows their speed, and keeps as close as they can to the one that they want.
pub fn ridden_at(route: Route, wanted: fn(Stretch?) -> Int) -> Ride {
  ridden(route, bicycle => {
    excess = bicycle.speed - wanted(route.stretch_at(bicycle.distance))
    if excess < 0 { :pedaling } else if excess > 100 { :braking } else { :coasting }
  })
}

// A rider on road 7 who pedals at each tick when below the speed that they want, and else coasts.
pub fn aiming_at(wanted: fn(Bicycle) -> Int) -> Ride {
  ridden(Route(7), it => if it.speed < wanted(it) { :pedaling } else { :coasting })
}

// A track with one entry in the middle of each meter.
pub fn track_of(speed_at: fn(Int) -> Int) -> List<Bicycle> {
  List.filled_by(960, meter => Bicycle {
    distance: meter * steps_per_meter + steps_per_meter / 2,
    speed: speed_at(meter),
  })
}

// Road 7 has level fog from 180 m and from 780 m. Each pass is an entry speed, which is held for
// 15 m, and then the speed that's measured. All the rest is at 25 km/h.
pub fn with_fog(first: (Int, Int), second: (Int, Int)) -> Findings {
  Findings.of(
    Route(7),
    track_of(meter => match meter {
      180..=194 => first.0
      195..=239 => first.1
      780..=794 => second.0
      795..=839 => second.1
      else => 25_000
    }),
  )
}

// How far above the pace a rider aims in fog, and as far below it between walls, hills included.
pub table Rider    | in_fog: Int {
  fog_hurrier      | 2_000
  bold_fog_hurrier | 3_000
  fog_dawdler      | -2_000
  pace_keeper      | 0
}

pub fn Rider.next_effort(self, ride: Ride) -> Effort {
  excess = match ride.route.stretch_at(ride.bicycle().distance)?.scenery {
    some(:fog) => @in_fog
    some(:walls) => -@in_fog
    else => 0
  }

  if ride.bicycle().speed < ride.pace.speed + excess { :pedaling } else { :coasting }
}

pub fn Rider.ride(self, seed: u16, pace: Pace = :steady) -> Ride {
  var ride = Ride(Route(seed), pace)
  while not ride.is_finished() { ride.tick(@next_effort(ride)) }
  ride
}
