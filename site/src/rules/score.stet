// How well the pace was held.
import ./bicycle { Bicycle }
import ./findings { average }
import ./ride { Pace, speedometer_ticks }

// `miss` is how far the speed was from the pace on average, whether above it or below.
pub data Score { miss: Int, average_speed: Int }

// Only the time without the speedometer counts, so this is none until there has been some.
pub fn Score.of(pace: Pace, track: [Bicycle]) -> Score? {
  claim (result is none) == (track.size <= 300)
  claim if result is some(score) {
    by_sight = track[300..]
    score.miss == by_sight.sum(it => (it.speed - pace.speed).abs()) / by_sight.size
      and score.average_speed == by_sight.sum(it => Int(it.speed)) / by_sight.size
  }

  speeds = track[min(speedometer_ticks, track.size)..].map(it => Int(it.speed))
  Score {
    miss: try average(speeds.map(speed => (speed - pace.speed).abs())),
    average_speed: try average(speeds),
  }
}

test "misses above and below the pace don't cancel, and time with the speedometer is left out" {
  speeds = List.filled(300, 40_000) + List.filled(100, 28_000) + List.filled(300, 24_000)
  track = speeds.map(speed => Bicycle { distance: 0, speed })
  expect Score.of(:steady, track) == Score { miss: 1_500, average_speed: 25_000 }
  expect Score.of(:steady, track[..300]) is none
}

test "the miss is measured from the ride's own pace" {
  track = List.filled(400, Bicycle { distance: 0, speed: 29_000 })
  expect Pace.all.filter_map(pace => Score.of(pace, track)?.miss) == [9_000, 4_000, 1_000]
}
