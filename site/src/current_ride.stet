// The ride under way, from its run-up to its finish. Each frame and press comes with a stamp, which
// the clock turns into the ride's own time. It knows nothing of the screens.
import ./controls { Source }
import ./history
import ./roads
import ./rules/bicycle { Effort }
import ./rules/clocks { RideClock, Stamp }
import ./rules/presses { Presses }
import ./rules/ride { Pace, Ride }
import ./rules/route { Route }

// For this long before the start, the bicycle holds the pace by itself.
const run_up = 3s

// `id` is what the logbook calls the ride. An unfair ride has none.
pub type Phase = idle | moving | paused | finished(at: Stamp, id: Text?)

pub var phase = Phase.idle
pub var ride = Ride(Route(0), :steady)

// The time that the picture shows. It counts from the start, so it's negative during the run-up.
pub var time = 0s
var clock = RideClock(0s)
var presses = Presses()

pub fn set_off(seed: u16, pace: Pace) {
  controls.release_all()
  @ride = Ride(Route(seed), pace)
  @time = -run_up
  @clock = RideClock(-run_up)
  @presses = Presses()
  @phase = :moving
}

// The clock starts with the first frame.
pub fn advance(stamp: Stamp) {
  if @phase != :moving { return }
  @clock.run_from(stamp)
  @time = max(@time, @clock.read(stamp))
  @ride.continue_to(@time, @presses.effort)
  if @ride.is_finished() { finish(stamp) }
}

fn finish(stamp: Stamp) {
  id = history.record(@ride)
  roads.mark_ridden(@ride.route.seed)
  @phase = :finished(stamp, id)
}

pub fn hold(source: Source, wanted: Effort, stamp: Stamp) {
  controls.hold(source, wanted)
  follow_controls(stamp)
}

pub fn release(source: Source, stamp: Stamp) {
  controls.release(source)
  follow_controls(stamp)
}

// A change counts from when it happened, even if the picture has since moved on.
fn follow_controls(stamp: Stamp) {
  if @phase != :moving { return }
  @presses.change(edit @ride, @clock.read(stamp), controls.effort)
  @ride.continue_to(@time, @presses.effort)
}

pub fn pause(stamp: Stamp) {
  // A key that's let go in another window is never reported, so a pause lets go of everything. That
  // comes first, since only a moving ride follows the controls.
  controls.release_all()
  follow_controls(stamp)

  // The time since the last frame has been ridden too. If that takes the bicycle over the line, the
  // ride is finished, and there's nothing left to pause.
  advance(stamp)
  if @phase != :moving { return }
  @clock.stop()
  @phase = :paused
}

pub fn resume(stamp: Stamp) {
  if @phase != :paused { return }
  @clock.run_from(stamp)
  @phase = :moving
}

pub fn give_up() { @phase = :idle }
