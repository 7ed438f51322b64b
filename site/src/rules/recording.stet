// A ride in as little room as will bring it back. The road and the pace are known, so all that's
// needed is what the rider did at each tick.
import ./bicycle { Effort }
import ./ride { Pace, Ride, scenery_never_changes_a_ride }
import ./route { Route }

// Each byte has four ticks. That takes the same room however often the rider changes their mind.
pub data Recording { ticks: Size, efforts: List<u8> } where efforts.size == (ticks + 3) / 4

// Saved rides have these codes in them, so they can't change.
table code_of(effort: Effort) -> u8 {
  :coasting => 0
  :pedaling => 1
  :braking  => 2
}

table effort_of(code: u8) -> Effort {
  1    => :pedaling
  2    => :braking
  else => :coasting
}

pub fn Recording.of(ride: Ride) -> Recording {
  claim result.ticks == ride.ticks()
  claim every tick in 0..result.ticks { result.effort_after(tick) == ride.track[tick + 1].effort }

  efforts = List.filled_by((ride.ticks() + 3) / 4, i => four_ticks(ride, 4 * i))
  Recording { ticks: ride.ticks(), efforts }
}

fn four_ticks(ride: Ride, first: Int) -> u8 {
  code_after(ride, first)
    + 4 * code_after(ride, first + 1)
    + 16 * code_after(ride, first + 2)
    + 64 * code_after(ride, first + 3)
}

fn code_after(ride: Ride, tick: Int) -> u8 {
  if tick < ride.ticks() { code_of(ride.track[tick + 1].effort) } else { 0 }
}

fn Recording.effort_after(self, tick: Int) -> Effort {
  byte = @efforts[tick / 4]
  effort_of(match tick % 4 {
    0 => byte % 4
    1 => byte / 4 % 4
    2 => byte / 16 % 4
    else => byte / 64
  })
}

// Rides the road again, with these efforts.
pub fn Recording.play(self, route: Route, pace: Pace) -> Ride {
  claim identical(result.route, route) and result.pace == pace
  claim result.ticks() <= @ticks and (result.ticks() == @ticks or result.is_finished())
  claim every tick in 0..result.ticks() { result.track[tick + 1].effort == @effort_after(tick) }

  var ride = Ride(route, pace)
  while ride.ticks() < @ticks and not ride.is_finished() { ride.tick(@effort_after(ride.ticks())) }
  ride
}

// A recording brings back the same speed, place and effort at every tick.
pub proof fn a_recording_plays_back(ride: Ride) {
  spec played = Recording.of(ride).play(ride.route, ride.pace)
  claim played.track == ride.track

  scenery_never_changes_a_ride(ride, played)
}
