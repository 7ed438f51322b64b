// Turns the browser's stamps into time that has passed.

// When a frame or an event happened, in milliseconds on the page's own clock.
pub type Stamp = F64

// A hidden tab or a sleeping computer gets no frames, and nothing should move on unseen. So each
// clock has a longest gap that it believes, and counts any longer one as half a second.
const short_gap_ms = 500.0

// A ride is scored, and cutting a slow frame short would shorten the presses in it. So a ride
// believes any gap that a slow device is likely to leave.
const longest_riding_gap_ms = 2_000.0

// The first screen and the replay are only watched, so they can slow down rather than jump.
const longest_watching_gap_ms = short_gap_ms

// Measures the time from each frame to the next, for a picture that's only watched.
pub type FrameClock { last: Stamp? }

pub fn FrameClock.new() -> FrameClock { FrameClock { last: none } }

pub fn FrameClock.seconds_until(edit self, stamp: Stamp) -> F64 {
  gap = stamp - (@last else stamp)
  @last = stamp
  (if gap > longest_watching_gap_ms { short_gap_ms } else { gap }) / 1000.0
}

// Gives a ride's own time. It read `time` at the stamp `started`, which is none while it's stopped.
pub type RideClock { time: Duration, started: Stamp?, latest: Stamp }

pub fn RideClock.new(time: Duration) -> RideClock { RideClock { time, started: none, latest: 0.0 } }

pub fn RideClock.run_from(edit self, stamp: Stamp) {
  if @started is none { (@started, @latest) = (stamp, stamp) }
}

// It stops at the latest stamp that it has read.
pub fn RideClock.stop(edit self) { (@time, @started) = (@time_at(@latest), none) }

// An event that's heard late has an earlier stamp than the last frame's, and gets an earlier time.
pub fn RideClock.read(edit self, stamp: Stamp) -> Duration {
  if @started is not none and stamp - @latest > longest_riding_gap_ms {
    @stop()
    @run_from(stamp - short_gap_ms)
  }

  @latest = max(@latest, stamp)
  @time_at(stamp)
}

fn RideClock.time_at(self, stamp: Stamp) -> Duration {
  started = @started else return @time
  @time + (1_000.0 * max(stamp - started, 0.0)).round().to_int_clamped() * 1us
}

test "the clock goes by each stamp, and counts neither a stop nor most of a freeze" {
  var clock = RideClock(-3s)
  expect clock.read(900.0) == -3s
  clock.run_from(1_000.0)
  expect [3_000.0, 4_500.5, 4_100.0].map(it => clock.read(it)) == [-1s, 500_500us, 100ms]
  clock.stop()
  expect clock.read(5_000.0) == 500_500us
  clock.run_from(9_000.0)
  expect [8_000.0, 9_100.0, 60_000.0, 30_000.0].map(it => clock.read(it))
    == [500_500us, 600_500us, 1_100_500us, 600_500us]
}
