// The saved rides, and what holds over them, at one pace at a time.
import icons { Icon }
import widgets/tabs
import ../history
import ../rules/logbook { Logbook }
import ../rules/patterns { patterns_at }
import ../rules/ride { Pace }
import ../screens
import ../wording
import ./earlier_rides { EarlierSection }
import ./forget_all { ForgetAll }
import ./patterns_table { PatternsTable }
import ./progress { ProgressChart }
import ./rides { RideList }

pub view LogbookScreen(first_pace: Pace) {
  var pace = first_pace

  <div class="report logbook">
    <header>
      <h1 tabindex="-1" autofocus>"Logbook"</h1>
      <tabs.Tabs
        id="pace"
        class="pace-tabs"
        aria-label="Pace"
        items={Pace.all}
        selected={@pace}
        on.select={@pace = value}
      >
        view label(pace) { {pace.label} " " <small>{wording.pace(pace)}</small> }
      </tabs.Tabs>
      <button class="back" on.click={screens.close_logbook()}>
        <Icon name={icons.arrow_left}/>"Back"
      </button>
    </header>
    if history.unreadable_count > 0 {
      <p class="alert warning">
        "The logbook leaves out {history.unreadable_count.with_noun("saved ride", "saved rides")} "
        "that can't be read."
      </p>
    }
    <tabs.Panel id="pace" class="panel">
      if history.is_loading {
        <p class="empty">"Opening your logbook…"</p>
      } else if history.is_unavailable {
        <p class="empty">"Your browser wouldn't let the logbook be read."</p>
      } else {
        <AtPace key={@pace.name} logbook={history.rides} pace={@pace}/>
      }
    </tabs.Panel>
    <EarlierSection rides={history.earlier_rides}/>
    <footer class="row muted">
      <p>"Your rides are kept only in this browser."</p>
      <ForgetAll/>
    </footer>
  </div>
}

view AtPace(logbook: Logbook, pace: Pace) {
  live rides = logbook.rides_at(pace)
  live repeats = logbook.repeats(pace)
  live patterns = patterns_at(logbook, pace)

  if logbook.best_miss(pace) is some(best) {
    <h2 class="headline">{wording.logbook_headline(@patterns)}</h2>
    <dl class="stats">
      <div><dt>"Rides"</dt><dd>"{@rides.size}"</dd></div>
      <div><dt>"Roads that count"</dt><dd>"{@rides.size - @repeats.size}"</dd></div>
      <div><dt>"Your closest ride"</dt><dd>"{wording.speed(best)} off"</dd></div>
    </dl>
    <section class="stack">
      <h2>"What holds"</h2>
      <PatternsTable patterns={@patterns}/>
      <Rule/>
    </section>
    <section class="stack">
      <h2>"Off the pace"</h2>
      <ProgressChart rides={@rides} repeats={@repeats}/>
    </section>
    <section class="stack">
      <h2>"Your rides"</h2>
      <RideList rides={@rides} repeats={@repeats}/>
    </section>
  } else {
    <div class="empty">
      <Icon name={icons.bike}/>
      <h2>"No rides at {pace.label} yet."</h2>
      <p>"Finish a road at {wording.pace(pace)}, and it will be here."</p>
    </div>
  }
}

view Rule() {
  <div class="rule muted">
    <p>
      "Only your earliest saved ride of each road counts, since on a repeat you've seen the answers. "
      "A dot is one road's effect, and the solid line is their mean. The tally is of those rides' "
      "own verdicts."
    </p>
    <p>
      "From three roads on, a scenery is named when its hurries outnumber its dawdles, or the other "
      "way round, by at least 3 and by at least a quarter of the roads. Chance can still name a "
      "scenery, and a weak pull can be missed."
    </p>
  </div>
}
