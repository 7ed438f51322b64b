// Which screen is showing, and the ride that it's about.
import browser
import router
import ./controls { Source }
import ./history
import ./rules/bicycle { Effort }
import ./rules/clocks { RideClock, Stamp }
import ./rules/presses { Presses }
import ./rules/ride { Pace, Ride }
import ./rules/route { Route }
import ./settings

// For this long before the start, the bicycle holds the pace by itself.
const run_up = 3s

// `finished_at` is on the page's clock, and is none for a ride that's opened from the logbook.
pub type Stage =
  | choosing
  | riding
  | paused
  | reviewing(finished_at: Stamp?)
  | reading_logbook(first_pace: Pace)

pub var stage = Stage.choosing
var stage_before_logbook = Stage.choosing
pub var ride = Ride(Route(0), :steady)

// What the logbook calls the ride in the review. An unfair ride has no id.
var ride_id: Text? = none

pub live is_save_refused = @ride_id is some(id) and history.is_refused(id)

// The time since the start, which is negative during the run-up.
pub var time = 0s
var clock = RideClock(0s)
var presses = Presses()

// A link can name a road, which is offered until it has been ridden to the end.
pub var linked_seed = seed_in_address()

fn seed_in_address() -> u16? { u16.of(try (try router.query("road")).to_int()) }

fn random_seed() -> u16 { u16(Random.below(65_536)) }

pub fn start() { set_off(@linked_seed else random_seed(), settings.pace) }

pub fn ride_new_road() { set_off(random_seed(), settings.pace) }

pub fn ride_again(seed: u16, pace: Pace) {
  settings.choose_pace(pace)
  set_off(seed, pace)
}

fn set_off(seed: u16, pace: Pace) {
  controls.release_all()
  @ride = Ride(Route(seed), pace)
  @time = -run_up
  @clock = RideClock(-run_up)
  @presses = Presses()
  @stage = :riding
}

// A ride starts with its first frame.
pub fn advance(stamp: Stamp) {
  if @stage != :riding { return }
  @clock.run_from(stamp)
  @time = max(@time, @clock.read(stamp))
  @ride.continue_to(@time, @presses.effort)
  if @ride.is_finished() { finish(stamp) }
}

pub fn hold(source: Source, wanted: Effort, stamp: Stamp) {
  controls.hold(source, wanted)
  follow_controls(stamp)
}

pub fn release(source: Source, stamp: Stamp) {
  controls.release(source)
  follow_controls(stamp)
}

// A change counts from when it happened, even if the picture has since moved on.
fn follow_controls(stamp: Stamp) {
  if @stage != :riding { return }
  @presses.change(edit @ride, @clock.read(stamp), controls.effort)
  @ride.continue_to(@time, @presses.effort)
}

fn finish(stamp: Stamp) {
  @ride_id = history.record(@ride)
  if @linked_seed == @ride.route.seed { @linked_seed = none }
  @stage = :reviewing(stamp)
}

// A key that's let go in another window is never reported, so a pause lets go of everything.
pub fn pause(stamp: Stamp) {
  controls.release_all()
  follow_controls(stamp)
  advance(stamp)
  @clock.stop()
  if @stage == :riding { @stage = :paused }
}

pub fn resume(stamp: Stamp) {
  if @stage != :paused { return }
  @clock.run_from(stamp)
  @stage = :riding
}

task pause_when_away {
  loop {
    await Window.wait_for(["blur", "visibilitychange"])
    pause(window.performance.now())
  }
}

pub fn return_to_start() { @stage = :choosing }

pub fn open_logbook(first_pace: Pace) {
  @stage_before_logbook = @stage
  @stage = :reading_logbook(first_pace)
}

pub fn close_logbook() { @stage = @stage_before_logbook }

// Returns false if the ride can't be played back.
pub fn open_ride(id: Str) -> Bool {
  @ride = history.open(id) else return false
  @ride_id = id
  @stage = :reviewing(none)
  true
}
