// The chart of how far off the pace each ride was, from the earliest to the latest.
import widgets/tooltips
import ../rules/logbook { Entry }
import ../wording

pub view ProgressChart(rides: List<Entry>, repeats: Set<Text>) {
  // The axis starts at nothing, and ends on a whole km/h.
  live high = max(1, (rides.map(it => it.miss).max() else 0).ceil_div(1000))
  live points = List.filled_by(
    rides.size,
    i => (
      (100.0 * (F64(i) + 0.5) / F64(rides.size)).round_to(2),
      (100.0 - F64(rides[i].miss) / F64(10 * @high)).round_to(1),
    ),
  )

  <figure class="chart progress" class.crowded={rides.size > 40}>
    <small class="unit">"km/h"</small>
    <div class="axis">
      <small>"{@high}"</small>
      <small>{(F64(@high) / 2.0).to_fixed(@high % 2)}</small>
      <small>"0"</small>
    </div>
    <div class="plot" role="img" aria-label="How far off the pace you were, from ride to ride">
      <svg viewBox="0 0 100 100" preserveAspectRatio="none">
        <line x2="100" y1="50" y2="50"/>
        <polyline points={@points.map(((x, y)) => "{x},{y}").join(" ")}/>
      </svg>
      for i, ride in rides {
        <span
          class="point"
          class.repeat={repeats.has(ride.id)}
          style.left="{@points[i].0}%"
          style.top="{@points[i].1}%"
          data-tip="Road {ride.seed}, {wording.speed(ride.miss)} off"
        ></span>
      }
    </div>
    <tooltips.Tooltips/>
    <figcaption>
      <span class="key">"First ride of a road"</span>
      <span class="key repeat">"A road ridden again"</span>
      <small>"The latest is on the right, and lower is closer."</small>
    </figcaption>
  </figure>
}
