// The first screen, where the road rolls by at the chosen pace.
import browser
import ../roads
import ../rules/clocks { FrameClock }
import ../rules/ride { Pace }
import ../rules/route { Route, finish_line }
import ../rules/units { meters, meters_per_second }
import ../scene/saddle
import ../scene/screen { Screen, prefers_stillness }
import ../screens
import ../settings
import ../wording
import ./shadow_switch { ShadowSwitch }

// The preview opens on an avenue of close poplars.
const preview = Route(7)
const avenue_meter = 254.0

fn roll_along(canvas: HTMLCanvasElement) {
  var clock = FrameClock(), meter = avenue_meter
  loop {
    seconds = clock.seconds_until(await Window.next_frame())
    if not prefers_stillness() {
      meter =
        (meter + seconds * meters_per_second(settings.pace.speed)).floor_mod(meters(finish_line))
    }

    screen = Screen.of(canvas) else continue
    saddle.draw_road(screen, preview, meter, settings.wants_shadows)
  }
}

pub view Start() {
  <div class="start">
    <canvas
      role="img"
      aria-label="A country road lined with poplars"
      on.mount={await roll_along(element)}
    ></canvas>
    <section class="stack">
      <h1>"Ride Without a " <em>"Speedometer"</em></h1>
      <p>
        "You get a few seconds with a speedometer. Then it's gone, and you hold that speed by sight "
        "alone, past poplars, walls, fog and open fields."
      </p>
      <p class="muted">
        "Only you and the hills change your speed. At the end, you'll see which scenery fooled you."
      </p>
      if roads.linked_seed is some(seed) { <p>"Your link leads to road {seed}."</p> }
      <div class="paces" role="group" aria-label="Pace">
        for pace in Pace.all {
          <button aria-pressed={pace == settings.pace} on.click={settings.choose_pace(pace)}>
            <b>{pace.label}</b> " " <small>{wording.pace(pace)}</small>
          </button>
        }
      </div>
      <div class="ways-on">
        <button class="primary go" autofocus on.click={screens.start()}>"Start riding"</button>
        <button on.click={screens.open_logbook(settings.pace)}>"Logbook"</button>
      </div>
      <p class="muted keys">
        "Hold " <kbd>"↑"</kbd> " to pedal and " <kbd>"↓"</kbd>
        " to brake, or use the buttons on screen. A ride takes two or three minutes."
      </p>
      <ShadowSwitch/>
    </section>
  </div>
}
