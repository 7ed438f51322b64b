// Gives a ride's own time for a stamp, which is a frame's or an event's time in milliseconds.

// A page that shows no sign of life for longer than this was frozen, as on a sleeping computer. The
// bicycle mustn't ride on unseen, so such a gap counts as a short one.
const longest_gap_ms = 2_000.0
const frozen_gap_ms = 500.0

// The clock read `micros` at the stamp `started`, which is none while it's stopped.
pub type RideClock { micros: Int, started: F64?, latest: F64 }

pub fn RideClock.new(micros: Int) -> RideClock { RideClock { micros, started: none, latest: 0.0 } }

pub fn RideClock.run_from(edit self, stamp: F64) {
  if @started is none { (@started, @latest) = (stamp, stamp) }
}

pub fn RideClock.stop(edit self) { (@micros, @started) = (@micros_at(@latest), none) }

// An event that's heard late has an earlier stamp than the last frame's, and gets an earlier time.
pub fn RideClock.read(edit self, stamp: F64) -> Int {
  if @started is not none and stamp - @latest > longest_gap_ms {
    @stop()
    @run_from(stamp - frozen_gap_ms)
  }

  @latest = max(@latest, stamp)
  @micros_at(stamp)
}

fn RideClock.micros_at(self, stamp: F64) -> Int {
  started = @started else return @micros
  @micros + (1_000.0 * max(stamp - started, 0.0)).round().to_int_clamped()
}

test "the clock goes by each stamp, and counts neither a stop nor most of a freeze" {
  var clock = RideClock(-3_000_000)
  expect clock.read(900.0) == -3_000_000
  clock.run_from(1_000.0)
  expect [3_000.0, 4_500.5, 4_100.0].map(it => clock.read(it)) == [-1_000_000, 500_500, 100_000]
  clock.stop()
  expect clock.read(5_000.0) == 500_500
  clock.run_from(9_000.0)
  expect [8_000.0, 9_100.0, 60_000.0, 30_000.0].map(it => clock.read(it))
    == [500_500, 600_500, 1_100_500, 600_500]
}
