// The ghost starts beside the rider, and holds the pace exactly, uphill and down.
import ./ride { Ride }
import ./route { finish_line }
import ./units { meters, meters_per_second }

pub fn meter_at(ride: Ride, time: F64) -> F64 {
  claim not (result > 960.0)
  claim if time >= finish_time(ride) { result == 960.0 }
  claim if 0.0 <= time <= finish_time(ride) {
    (3600.0 * result - time * F64(ride.pace.speed)).abs() <= 1e-6
  }

  time * meters_per_second(ride.pace.speed)
}

pub fn finish_time(ride: Ride) -> F64 {
  claim (result * F64(ride.pace.speed) - 960.0 * 3600.0).abs() <= 1e-6

  meters(finish_line) / meters_per_second(ride.pace.speed)
}
