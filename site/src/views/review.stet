// What's shown after a ride.
import ../history
import ../rules/findings { Findings }
import ../rules/patterns { patterns_at }
import ../rules/ride { Ride }
import ../rules/score { Score }
import ../screens
import ../wording
import ./effects { EffectsTable }
import ./forget_all { ForgetAll }
import ./replay { Replay }

// `id` is what the logbook calls the ride, if it's the kind that's saved.
pub view Review(ride: Ride, id: Text?) {
  live findings = Findings.of(ride.route, ride.track)

  <div class="report review">
    <header>
      <hgroup>
        <p>"Road {ride.route.seed} at {wording.pace(ride.pace)}"</p>
        <h1 tabindex="-1" autofocus>{wording.headline(@findings)}</h1>
      </hgroup>
      <div class="row">
        <button class="primary" on.click={screens.ride_new_road()}>"Ride a new road"</button>
        <button on.click={screens.ride_again(ride.route.seed, ride.pace)}>"Ride again"</button>
        <button on.click={screens.return_to_start()}>"Change pace"</button>
        <button on.click={screens.open_logbook(ride.pace)}>"Logbook"</button>
      </div>
    </header>
    if id is some(saved_id) and history.is_refused(saved_id) {
      <p class="alert warning" role="alert">
        "This ride couldn't be saved, so it isn't in your logbook. Your browser's storage may be "
        "full or turned off."
      </p>
    }
    <Replay ride={ride} findings={@findings}/>
    <Figures ride={ride}/>
    <section class="stack">
      <h2>"What the scenery did"</h2>
      if @findings.is_fair() {
        <EffectsTable findings={@findings} patterns={patterns_at(history.rides, ride.pace)}/>
        <p class="muted">
          "You passed each kind of scenery twice on level road. A pass shows your speed as you "
          "entered, and then your average after the first 15 m. The effect is the average of the two "
          "passes, against your own average over all ten. Hills are left out."
        </p>
        <p class="muted">
          "You hurried only if each pass was at least 0.45 km/h above both its entry speed and the "
          "average of all ten, and dawdled only if each was as far below both. Any other effect of "
          "0.45 km/h or more is not confirmed, since you may have brought that speed in with you, or "
          "changed it only once. Two passes are only a hint, so ride more roads to see what holds."
        </p>
      } else {
        <p>
          "For a whole stretch the bicycle was close to its lowest or highest speed, where scenery "
          "can't show. On level road, pedaling a little less than half the time holds a pace."
        </p>
      }
    </section>
    <Footer seed={ride.route.seed}/>
  </div>
}

view Figures(ride: Ride) {
  score = Score.of(ride.pace, ride.track) else return

  <dl class="stats">
    <div><dt>"Off the pace, on average"</dt><dd>{wording.speed(score.miss)}</dd></div>
    <div><dt>"Average speed by sight"</dt><dd>{wording.speed(score.average_speed)}</dd></div>
    <div><dt>"Finish against the ghost"</dt><dd>{wording.finishing_gap(ride)}</dd></div>
    if history.rides.best_miss(ride.pace) is some(best) {
      <div><dt>"Your closest ride yet"</dt><dd>"{wording.speed(best)} off"</dd></div>
    }
  </dl>
}

view Footer(seed: u16) {
  <footer class="row muted">
    <p>
      "A friend can ride the same road from "
      <a href="?road={seed}" target="_blank">"this link"</a> "."
    </p>
    <ForgetAll/>
  </footer>
}
