// Turns the times at which the rider pressed and let go into ticks. The frames have no say in it.
import ./bicycle { Effort }
import ./ride { Ride, scenery_never_changes_a_ride }
import ./units { tick_length }

// How long the rider has made each effort for, in all.
data Totals { pedaling: Duration = 0s, coasting: Duration = 0s, braking: Duration = 0s }

fn Totals.of(self, effort: Effort) -> edit Duration {
  match effort {
    :pedaling => @pedaling
    :coasting => @coasting
    :braking => @braking
  }
}

// The rider's present effort, and the totals of those that came before it.
pub type Presses { pub readonly effort: Effort, totals: Totals }
  claim @totals.pedaling >= 0s and @totals.coasting >= 0s and @totals.braking >= 0s

pub fn Presses.new() -> Presses { Presses { effort: :coasting, totals: Totals {} } }

// It's the total that's rounded, so what one press loses to rounding goes to the next.
fn Presses.ticks_of(self, effort: Effort) -> Int {
  claim 2 * (result * tick_length.micros() - @totals.of(effort).micros()).abs()
    <= tick_length.micros()

  (@totals.of(effort).micros() + tick_length.micros() / 2) / tick_length.micros()
}

// When the present effort began, from the start.
fn Presses.began(self) -> Duration { @totals.pedaling + @totals.coasting + @totals.braking }

// The ticks that came before the present effort, which nothing changes any more.
fn Presses.settled_ticks(self) -> Int {
  @ticks_of(:pedaling) + @ticks_of(:coasting) + @ticks_of(:braking)
}

// The rider changed to this effort `at` this time from the start. Frames may have taken the ride
// past that moment, or not yet up to it, so the effort that has ended is ridden afresh.
pub fn Presses.change(edit self, edit ride: Ride, at: Duration, effort: Effort) {
  spec before = old @settled_ticks()
  spec lasted = max(at - old @began(), 0s)
  claim @effort == effort
  claim every kind: Effort {
    @totals.of(kind) == (old @totals).of(kind) + if kind == old @effort { lasted } else { 0s }
  }

  claim identical(ride.route, old ride.route) and ride.pace == old ride.pace

  // The effort that has ended gets as many ticks as it lasted, to within one.
  claim ((@settled_ticks() - before) * tick_length - lasted).abs() < tick_length
  claim ride.ticks() == @settled_ticks() or (ride.is_finished() and ride.ticks() < @settled_ticks())
  claim every i in before + 1..ride.track.size { ride.track[i].effort == old @effort }

  // Earlier efforts stay as they were.
  claim every i in 0..=min(before, old ride.ticks()) { ride.track[i] == (old ride.track)[i] }

  ride.go_back_to(@settled_ticks())
  @totals.of(@effort) += max(at - @began(), 0s)
  while not ride.is_finished() and ride.ticks() < @settled_ticks() { ride.tick(@effort) }
  @effort = effort
}

// Frames only add ticks after the settled ones. However many each has added, two rides are the same
// once the page has heard of the next change.
pub proof fn frames_never_change_a_press(
  presses: Presses,
  a: Ride,
  b: Ride,
  at: Duration,
  effort: Effort,
) {
  spec settled = presses.settled_ticks()

  require a.pace == b.pace and identical(a.route, b.route)
  require a.ticks() >= settled and b.ticks() >= settled
  require every i in 0..=settled { a.track[i] == b.track[i] }

  claim changed(presses, a, at, effort).track == changed(presses, b, at, effort).track

  (later_a, later_b) = (changed(presses, a, at, effort), changed(presses, b, at, effort))
  scenery_never_changes_a_ride(later_a, later_b)
  prove later_a.track.size == later_b.track.size
}

// This is for the proof above, which can't assume that a spec function's edit returns.
fn changed(presses: Presses, ride: Ride, at: Duration, effort: Effort) -> Ride {
  var later_presses = presses, later_ride = ride
  later_presses.change(edit later_ride, at, effort)
  later_ride
}
