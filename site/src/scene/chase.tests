import ../rules/bicycle { Effort }
import ../rules/sample_rides { ridden }
import ../rules/units { meters }
import ./curves { whole }

test "the replay's cyclists are at the ghost's place and the rider's" {
  var ride = Ride(Route(1), :brisk)
  ride.continue_to(4s, :braking)

  // In three seconds the ghost goes 25 m, and the rider averages 23.205 km/h.
  expect ghost_at(ride, 3.0).meter.is_near(25.0, 1e-9)
  expect rider_at(ride, 3.0).meter.is_near(19.3375, 1e-9)
}

test "the ghost pedals up to the finish, and then stands on the line with its pedals still" {
  ride = Ride(Route(1), :steady)
  expect ghost_at(ride, 138.0).crank < ghost_at(ride, 138.2).crank
  expect ghost_at(ride, 138.24) == ghost_at(ride, 300.0) and ghost_at(ride, 300.0).meter == 960.0
}

// The frames, at 60 a second, in which a pane's camera passes a shadow that's shown.
fn frames_with_a_shadow(ride: Ride, speed: ReplaySpeed, pane: Int) -> List<Int> {
  var frames = List<Int>(), split = Split {}, before = -following_meters
  for frame in 0..whole(60.0 * ride.duration()) / speed.factor {
    time = F64(frame * speed.factor) / 60.0
    places = [ghost.meter_at(ride, time), ride.meter_at(time)]
    split.follow(places[1] - places[0], F64(speed.factor) / 60.0)
    subject = Cyclist { meter: places[pane], side: 0.0, crank: 0.0 }
    shown = Frame { time, split, playback: :playing(speed), wants_shadows: true }
    shot = Shot.of(ride.route, shown, subject, min(places[0], places[1]))
    for meter in whole(min(before, shot.eye.meter))..whole(max(before, shot.eye.meter)) {
      if poplars.cast_shadow_at(ride.route, meter + 1, shot.has_shadows) { frames.push(frame) }
    }

    before = shot.eye.meter
  }

  frames
}

// The rider holds the pace, makes one effort for 80 m, and then goes back to the pace. That splits
// the picture anywhere along the road, with either cyclist in the lead.
test "three shadows take over a second to go by in any pane" (seed: u16, from: u8, effort: Effort) {
  ride = ridden(Route(seed), it => {
    if 0.0 <= meters(it.distance) - 3.5 * F64(from) < 80.0 { return effort }
    if it.speed < 25_000 { :pedaling } else { :coasting }
  })

  for speed in ReplaySpeed.all {
    for pane in 0..2 {
      frames = frames_with_a_shadow(ride, speed, pane)

      // The rider passes all 54 shadows, and a glide hides at most four.
      if speed == :normal and pane == 1 { expect frames.size >= 54 - 3 * 4 }
      for i in 3..frames.size {
        expect (speed, frames[i] - frames[i - 3] > 60) == (speed, true)
      }
    }
  }
}

test "at 1×, only the leader's pane loses its shadows, as it glides in sight of close poplars" {
  (opening, joining) = (Split { is_apart: true, progress: 0.5 }, Split { progress: 0.5 })
  apart = Split { is_apart: true, progress: 1.0 }

  // Road 7 has close poplars from 240 to 300 m, and sparse ones from 360 to 420.
  for (meter, hindmost, split, has_shadows) in [
    (270.0, 260.0, opening, false), (220.0, 210.0, opening, false), (260.0, 260.0, opening, true),
    (390.0, 380.0, opening, true), (270.0, 266.0, joining, true), (270.0, 260.0, apart, true),
  ] {
    frame = Frame { time: 0.0, split, playback: :playing(:normal), wants_shadows: true }
    shot = Shot.of(Route(7), frame, Cyclist { meter, side: 0.0, crank: 0.0 }, hindmost)
    expect (meter, split, shot.has_shadows) == (meter, split, has_shadows)
  }
}
