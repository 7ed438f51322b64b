// The ghost starts beside the rider, and holds the pace exactly, uphill and down, until it stops on
// the finish line.
import ./ride { Ride }
import ./route { finish_line }
import ./units { meters, seconds }

pub fn meter_at(ride: Ride, time: F64) -> F64 {
  claim not (result > 960.0)
  claim if time >= finish_time(ride) { result == 960.0 }
  claim if 0.0 <= time <= finish_time(ride) {
    (3600.0 * result - time * F64(ride.pace.speed)).abs() <= 1e-6
  }

  meters(finish_line) * min(time / finish_time(ride), 1.0)
}

pub fn has_finished(ride: Ride, time: F64) -> Bool { time >= finish_time(ride) }

// Each pace takes a whole number of ticks. Counting those keeps a dead heat with the rider exact.
pub fn finish_time(ride: Ride) -> F64 {
  claim (result * F64(ride.pace.speed) - 960.0 * 3600.0).abs() <= 1e-6

  seconds(finish_line / ride.pace.speed)
}
