// The route chart, which lays the rider's speed over the scenery and the hills.
import ../plot { Plot }
import ../rules/findings { Findings, settling_length }
import ../rules/ride { Ride }
import ../rules/route { Route, start_of, stretch_meters }
import ../rules/scenery { Scenery }
import ../rules/units { meters }
import ./scenery_icon { SceneryIcon, SceneryName }

pub view RouteChart(ride: Ride, findings: Findings) {
  live scale = Plot.of(ride)

  <figure class="chart">
    <small class="unit">"km/h"</small>
    <Stretches route={ride.route}/>
    <div class="axis">
      for speed in [@scale.high, Int(ride.pace.speed), @scale.low] {
        <small style.top="{@scale.y(speed)}%">"{speed / 1000}"</small>
      }
    </div>
    <div class="plot">
      <svg
        viewBox="0 0 {plot.width} {plot.height}"
        preserveAspectRatio="none"
        role="img"
        aria-label="Your speed along the route"
      >
        <Bands route={ride.route}/>
        <polygon class="profile" points="0,{plot.height} {plot.profile_line(ride)} {plot.width},{plot.height}"/>
        <Speeds ride={ride} findings={findings} scale={@scale}/>
      </svg>
    </div>
    <Legend/>
  </figure>
}

view Stretches(route: Route) {
  <ol class="stretches" aria-label="The stretches in order">
    for index, stretch in route.stretches key index {
      name = if stretch.is_level() { "{stretch.scenery.label}" } else { "{stretch.scenery.label}, on a hill" }
      <li class="scenery-{stretch.scenery.name}" class.hill={not stretch.is_level()} title={name}>
        <SceneryIcon scenery={stretch.scenery}/><span class="sr-only">{name}</span>
      </li>
    }
  </ol>
}

// Only the level stretches are tinted, since only they are counted.
view Bands(route: Route) {
  for index, stretch in route.stretches key index {
    if not stretch.is_level() { continue }
    <rect class="scenery-{stretch.scenery.name}" x={meters(start_of(index))} width={stretch_meters} height={plot.height}/>
  }
}

view Speeds(ride: Ride, findings: Findings, scale: Plot) {
  pace = scale.y(ride.pace.speed)
  <line class="pace" x2={plot.width} y1={pace} y2={pace}/>
  <polyline class="speed" points={scale.speed_line(ride)}/>
  for visit in findings.visits {
    <line
      class="visit"
      x1={meters(start_of(visit.index) + settling_length)}
      x2={meters(start_of(visit.index + 1))}
      y1={scale.y(visit.speed)}
      y2={scale.y(visit.speed)}
    />
  }
}

view Legend() {
  <figcaption>
    for scenery in Scenery.all { <SceneryName scenery={scenery}/> }
    <span class="scenery-name"><span class="swatch hill"></span>"Hill, not counted"</span>
    <span class="key speed">"You"</span>
    <span class="key pace">"Ghost"</span>
    <span class="key visit">"Stretch average"</span>
  </figcaption>
}
