// One ride along a route, recorded tick by tick.
import json { Json }
import ./bicycle { Bicycle, Effort }
import ./route { Route, finish_line, lane_length }
import ./units { Speed, meters, meters_per_second, seconds, tick_length, ticks_per_second }

pub const speedometer_ticks = 6 * ticks_per_second

pub table Pace | label: Str | speed: Speed {
  easy         | "Easy"     | 20_000
  steady       | "Steady"   | 25_000
  brisk        | "Brisk"    | 30_000
}

pub Pace is Json

pub type Ride {
  pub readonly route: Route,
  pub readonly pace: Pace,
  pub readonly track: List<Bicycle>,
}
  claim @track.size > 0 and @track[0] == Bicycle { distance: 0, speed: @pace.speed }
  // Nothing but `Bicycle.next` moves the bicycle, whichever function adds to the track.
  claim every i in 1..@track.size { @track[i] == @track[i - 1].next(@route, @track[i].effort) }
  // The track stops at the finish.
  claim every i in 0..@track.size - 1 { @track[i].distance < finish_line }

// A ride has a flying start, at exactly its pace.
pub fn Ride.new(route: Route, pace: Pace) -> Ride {
  claim identical(result.route, route) and result.pace == pace and result.track.size == 1

  Ride { route, pace, track: [Bicycle { distance: 0, speed: pace.speed }] }
}

pub fn Ride.ticks(self) -> Int { @track.size - 1 }

pub fn Ride.bicycle(self) -> Bicycle { @track[@ticks()] }

pub fn Ride.is_finished(self) -> Bool { @bicycle().distance >= finish_line }

pub fn Ride.has_speedometer(self) -> Bool { @ticks() < speedometer_ticks }

pub fn Ride.tick(edit self, effort: Effort) {
  claim identical(@route, old @route) and @pace == old @pace
  claim if old @is_finished() {
    @track == old @track
  } else {
    @track == old @track + [(old @bicycle()).next(@route, effort)]
  }

  if not @is_finished() { @track.push(@bicycle().next(@route, effort)) }
}

// Takes back any ticks after this one.
pub fn Ride.go_back_to(edit self, tick: Size) {
  claim identical(@route, old @route) and @pace == old @pace
  claim @track == (old @track)[..min(tick + 1, old @track.size)]

  if tick < @ticks() { @track.truncate(tick + 1) }
}

// Rides on until the track covers this much time from the start.
pub fn Ride.continue_to(edit self, time: Duration, effort: Effort) {
  claim identical(@route, old @route) and @pace == old @pace

  // What was ridden stays as it was, and all that's added has this effort.
  claim @track.size >= old @track.size
  claim every i in 0..old @track.size { @track[i] == (old @track)[i] }
  claim every i in old @track.size..@track.size { @track[i].effort == effort }

  // Only the clock and the finish decide how many ticks are added.
  claim @is_finished() or (@track.size - 1) * tick_length >= time
  claim every i in old @track.size..@track.size { (i - 1) * tick_length < time }
  claim terminates

  while not @is_finished() and @ticks() * tick_length < time {
    decreases finish_line - @bicycle().distance

    @tick(effort)
  }
}

// Two whole rides at the same pace, over the same hills and with the same efforts, have the same
// speed and place at every tick, and finish together. Their scenery may differ in any way.
pub proof fn scenery_never_changes_a_ride(a: Ride, b: Ride) {
  require a.pace == b.pace and a.route.has_same_hills(b.route)
  require every i in 0..min(a.track.size, b.track.size) { a.track[i].effort == b.track[i].effort }
  claim every i in 0..min(a.track.size, b.track.size) { a.track[i] == b.track[i] }
  claim if a.is_finished() and b.is_finished() { a.track == b.track }

  // By induction on the ticks.
  prove every i in 0..min(a.track.size, b.track.size) { a.track[i] == b.track[i] }
}

// Two such rides that are level with each other stay so through any frame, however long it is.
pub proof fn scenery_never_changes_a_frame(a: Ride, b: Ride, time: Duration, effort: Effort) {
  require a.pace == b.pace and a.route.has_same_hills(b.route) and a.track == b.track
  claim continued(a, time, effort).track == continued(b, time, effort).track

  scenery_never_changes_a_ride(continued(a, time, effort), continued(b, time, effort))
}

spec fn continued(ride: Ride, time: Duration, effort: Effort) -> Ride {
  var later_ride = ride
  later_ride.continue_to(time, effort)
  later_ride
}

// Whatever the rider does, a ride is over in 691.2 seconds, which is 960 m at 5 km/h.
pub proof fn every_ride_ends(ride: Ride) {
  claim ride.is_finished() or ride.ticks() < 34_560

  // By induction on the ticks.
  prove every i in 0..ride.track.size { ride.track[i].distance >= 5_000 * i }
}

pub fn Ride.duration(self) -> F64 { seconds(@ticks()) }

fn Ride.tick_at(self, time: F64) -> Int {
  (time * F64(ticks_per_second)).floor().to_int_clamped(low: 0, high: @ticks())
}

pub fn Ride.bicycle_at(self, time: F64) -> Bicycle { @track[@tick_at(time)] }

// How far along the road the rider is, even between two ticks, so that the picture moves smoothly.
// Before the start, the bicycle is rolling up to it at the pace.
pub fn Ride.meter_at(self, time: F64) -> F64 {
  tick = @tick_at(time)
  speed = if time < 0.0 { @pace.speed } else { @track[min(tick + 1, @ticks())].speed }
  meters(@track[tick].distance) + (time - seconds(tick)) * meters_per_second(speed)
}

pub proof fn scenery_never_changes_the_place_shown(a: Ride, b: Ride, time: F64) {
  require a.pace == b.pace and a.track == b.track
  claim identical(a.meter_at(time), b.meter_at(time))
}

// When the rider first got this far, or the end of the ride if they never did.
pub fn Ride.time_at(self, meter: F64) -> F64 {
  seconds(min(@track.partition_point(it => meters(it.distance) < meter), @ticks()))
}

// The rider crosses the line partway through the last tick.
pub fn Ride.is_finished_at(self, time: F64) -> Bool {
  @is_finished() and (time >= @duration() or @meter_at(time) >= meters(finish_line))
}

pub fn Ride.seconds_pedaled(self, time: F64) -> F64 {
  seconds(@track[..@tick_at(time) + 1].count(it => it.effort == :pedaling))
}
