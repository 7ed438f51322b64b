// The geometry of the route chart. Its x is in meters along the road.
import ./rules/ride { Ride }
import ./rules/route { finish_line }
import ./rules/units { meters }
import ./scene/land

pub const width = meters(finish_line)
pub const height = 100.0

// The speeds lie between these heights, and the profile of the road is below them.
const top = 6.0
const bottom = 80.0
const ground_level = 91.0

// `low` and `high` are the ends of the speed axis.
pub data Plot { low: Int, high: Int }

// The axis ends on whole km/h. It reaches at least two from the pace, so a good ride looks flat.
pub fn Plot.of(ride: Ride) -> Plot {
  var low: Int = ride.pace.speed - 2_000, high: Int = ride.pace.speed + 2_000
  for bicycle in ride.track {
    low = min(low, bicycle.speed)
    high = max(high, bicycle.speed)
  }

  // However wild the ride, the pace's label needs room between the other two.
  room = (high - low) / 6
  low = min(low, ride.pace.speed - room)
  high = max(high, ride.pace.speed + room)
  Plot { low: low.floor_div(1000) * 1000, high: high.ceil_div(1000) * 1000 }
}

pub fn Plot.y(self, speed: Int) -> F64 {
  (bottom - (bottom - top) * F64(speed - @low) / F64(@high - @low)).round_to(1)
}

pub fn percent_along(meter: F64) -> F64 { min(100.0 * meter / width, 100.0).round_to(2) }

fn point(x: F64, y: F64) -> Text { "{x.to_fixed(1)},{y.to_fixed(1)}" }

// The rider's speed five times a second, and at the finish.
pub fn Plot.speed_line(self, ride: Ride) -> Text {
  var points = List<Text>()
  for tick in 0..ride.ticks() by 10 {
    points.push(point(meters(ride.track[tick].distance), @y(ride.track[tick].speed)))
  }

  points.push(point(width, @y(ride.bicycle().speed)))
  points.join(" ")
}

pub fn profile_line(ride: Ride) -> Text {
  places = List.filled_by(321, step => width * F64(step) / 320.0)
  places.map(x => point(x, ground_level - 8.0 * land.height(ride.route, x))).join(" ")
}
