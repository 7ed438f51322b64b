// The route chart, which lays the rider's speed over the scenery and the hills.
import widgets/tooltips
import ../input
import ../plot { Plot }
import ../rules/findings { Findings, settling_length }
import ../rules/ghost
import ../rules/ride { Ride }
import ../rules/route { Route, start_of, stretch_meters }
import ../rules/scenery { Scenery }
import ../rules/units { meters }
import ./scenery_icon { SceneryIcon, SceneryName }

// A press or a drag on the chart sends the time at which the rider was there.
pub view RouteChart(ride: Ride, findings: Findings, time: F64, on.seek: F64) {
  live scale = Plot.of(ride)
  var is_dragging = false

  fn seek_to(event: PointerEvent) { on.seek(ride.time_at(plot.width * event.x / event.width)) }

  <figure class="chart">
    <small class="unit">"km/h"</small>
    <Stretches route={ride.route}/>
    <div class="axis">
      for speed in [@scale.high, Int(ride.pace.speed), @scale.low] {
        <small style.top="{@scale.y(speed)}%">"{speed / 1000}"</small>
      }
    </div>
    <div
      class="plot"
      on.pointerdown={
        @is_dragging = input.starts_drag(event)
        if @is_dragging { seek_to(event) }
      }
      on.pointermove={if @is_dragging { seek_to(event) }}
      on.pointerup={@is_dragging = false}
      on.pointercancel={@is_dragging = false}
    >
      <svg
        viewBox="0 0 {plot.width} {plot.height}"
        preserveAspectRatio="none"
        role="img"
        aria-label="Your speed along the route"
      >
        <Bands route={ride.route}/>
        <polygon
          class="profile"
          points="0,{plot.height} {plot.profile_line(ride)} {plot.width},{plot.height}"
        />
        <Speeds ride={ride} findings={findings} scale={@scale}/>
      </svg>
      <Markers ride={ride} scale={@scale} time={time}/>
    </div>
    <tooltips.Tooltips/>
    <Legend/>
  </figure>
}

view Stretches(route: Route) {
  <ol class="stretches" aria-label="The stretches in order">
    for index, stretch in route.stretches key index {
      name = if stretch.is_level() {
        "{stretch.scenery.label}"
      } else {
        "{stretch.scenery.label}, on a hill"
      }
      <li
        class="scenery-{stretch.scenery.name}"
        class.hill={not stretch.is_level()}
        data-tip={name}
      >
        <SceneryIcon scenery={stretch.scenery}/><span class="sr-only">{name}</span>
      </li>
    }
  </ol>
}

// Only the level stretches are tinted, since only they are counted.
view Bands(route: Route) {
  for index, stretch in route.stretches key index {
    if not stretch.is_level() { continue }
    <rect
      class="scenery-{stretch.scenery.name}"
      x={meters(start_of(index))}
      width={stretch_meters}
      height={plot.height}
    />
  }
}

view Speeds(ride: Ride, findings: Findings, scale: Plot) {
  pace = scale.y(ride.pace.speed)

  <line class="pace" x2={plot.width} y1={pace} y2={pace}/>
  <polyline class="speed" points={scale.speed_line(ride)}/>
  for pass in findings.passes {
    <line
      class="pass"
      x1={meters(start_of(pass.index) + settling_length)}
      x2={meters(start_of(pass.index + 1))}
      y1={scale.y(pass.speed)}
      y2={scale.y(pass.speed)}
    />
  }
}

view Markers(ride: Ride, scale: Plot, time: F64) {
  <span
    class="marker pace"
    style.left="{plot.percent_along(ghost.meter_at(ride, time))}%"
    style.top="{scale.y(ride.pace.speed)}%"
  ></span>
  <span
    class="marker speed"
    style.left="{plot.percent_along(ride.meter_at(time))}%"
    style.top="{scale.y(ride.bicycle_at(time).speed)}%"
  ></span>
}

view Legend() {
  <figcaption>
    for scenery in Scenery.all { <SceneryName scenery={scenery}/> }
    <span class="scenery-name"><span class="swatch hill"></span>"Hill, not counted"</span>
    <span class="key speed">"You"</span>
    <span class="key pace">"Ghost"</span>
    <span class="key pass">"Stretch average"</span>
  </figcaption>
}
