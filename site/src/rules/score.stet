// How well the pace was held.
import ./bicycle { Bicycle }
import ./findings { average }
import ./ride { Pace, speedometer_ticks }

// `miss` is how far the speed was from the pace on average, whether above it or below.
pub data Score { miss: Int, average_speed: Int }

// Only the time without the speedometer counts, so this is none until there has been some.
pub fn Score.of(pace: Pace, track: [Bicycle]) -> Score? {
  speeds = track[min(speedometer_ticks, track.size)..].map(it => Int(it.speed))
  Score {
    miss: try average(speeds.map(speed => (speed - pace.speed).abs())),
    average_speed: try average(speeds),
  }
}

test "misses above and below the pace don't cancel, and time with the speedometer is left out" {
  speeds = List.filled(300, 40_000) + List.filled(100, 28_000) + List.filled(300, 24_000)
  track = speeds.map(speed => Bicycle { distance: 0, speed })
  expect Score.of(:steady, track) == Score { miss: 1_500, average_speed: 25_000 }
  expect Score.of(:steady, track[..300]) is none
}
