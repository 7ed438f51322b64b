// What's known of the rides that were saved without a pace or passes.
import ../rules/earlier { EarlierRides }
import ../rules/scenery { Scenery }
import ../wording
import ./scenery_icon { SceneryName }

pub view EarlierSection(rides: EarlierRides) {
  best = rides.best_miss() else return

  <section class="earlier stack">
    <h2>"Earlier rides"</h2>
    <p>
      <b>{rides.entries.size.with_noun("ride", "rides")}</b>
      " from before the logbook, with a closest of "
      <b>"{wording.speed(best)} off"</b> ". "
      <span class="muted">
        "Their pace and passes weren't kept, so these mean effects have no verdict, and count toward "
        "nothing above."
      </span>
    </p>
    <dl>
      for effect in Scenery.all.filter_map(it => rides.usual_effect(it)) {
        <div>
          <dt><SceneryName scenery={effect.scenery}/></dt>
          <dd>{wording.change(effect.change)}</dd>
        </div>
      }
    </dl>
  </section>
}
