// One ride along a route, recorded tick by tick.
import json { Json }
import ./bicycle { Bicycle, Effort }
import ./route { Route, finish_line, lane_length }
import ./units { Speed, meters, meters_per_second, seconds, ticks_per_second }

pub const speedometer_ticks = 6 * ticks_per_second

pub table Pace | label: Str | speed: Speed {
  easy         | "Easy"     | 20_000
  steady       | "Steady"   | 25_000
  brisk        | "Brisk"    | 30_000
}

pub Pace is Json

pub type Ride {
  pub readonly route: Route,
  pub readonly pace: Pace,
  pub readonly track: List<Bicycle>,
}
  claim @track.size > 0

// A ride has a flying start, at exactly its pace.
pub fn Ride.new(route: Route, pace: Pace) -> Ride {
  Ride { route, pace, track: [Bicycle { distance: 0, speed: pace.speed }] }
}

pub fn Ride.ticks(self) -> Int { @track.size - 1 }

pub fn Ride.bicycle(self) -> Bicycle { @track[@ticks()] }

pub fn Ride.is_finished(self) -> Bool { @bicycle().distance >= finish_line }

pub fn Ride.has_speedometer(self) -> Bool { @ticks() < speedometer_ticks }

pub fn Ride.tick(edit self, effort: Effort) {
  claim identical(@route, old @route) and @pace == old @pace
  claim if old @is_finished() {
    @track == old @track
  } else {
    @track == old @track + [(old @bicycle()).next(@route, effort)]
  }

  if not @is_finished() { @track.push(@bicycle().next(@route, effort)) }
}

// Rides on until the track covers this many seconds from the start.
pub fn Ride.continue_to(edit self, time: F64, effort: Effort) {
  while not @is_finished() and @duration() < time { @tick(effort) }
}

pub fn Ride.duration(self) -> F64 { seconds(@ticks()) }

fn Ride.tick_at(self, time: F64) -> Int {
  (time * F64(ticks_per_second)).floor().to_int_clamped(low: 0, high: @ticks())
}

pub fn Ride.bicycle_at(self, time: F64) -> Bicycle { @track[@tick_at(time)] }

// How far along the road the rider is, even between two ticks, so that the picture moves smoothly.
// Before the start, the bicycle is rolling up to it at the pace.
pub fn Ride.meter_at(self, time: F64) -> F64 {
  tick = @tick_at(time)
  speed = if time < 0.0 { @pace.speed } else { @track[min(tick + 1, @ticks())].speed }
  meters(@track[tick].distance) + (time - seconds(tick)) * meters_per_second(speed)
}

// When the rider first got this far, or the end of the ride if they never did.
pub fn Ride.time_at(self, meter: F64) -> F64 {
  seconds(min(@track.partition_point(it => meters(it.distance) < meter), @ticks()))
}

pub fn Ride.seconds_pedaled(self, time: F64) -> F64 {
  seconds(@track[..@tick_at(time) + 1].count(it => it.effort == :pedaling))
}
