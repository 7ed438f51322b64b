// The ghost starts beside the rider, and holds the pace exactly, uphill and down.
import ./ride { Ride }
import ./route { finish_line }
import ./units { meters, meters_per_second }

pub fn meter_at(ride: Ride, time: F64) -> F64 { time * meters_per_second(ride.pace.speed) }

pub fn finish_time(ride: Ride) -> F64 { meters(finish_line) / meters_per_second(ride.pace.speed) }
