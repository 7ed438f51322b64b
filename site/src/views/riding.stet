// The ride itself. Once the speedometer has gone, nothing here may hint at the speed, so there's no
// clock, distance or progress bar.
import browser
import icons { Icon }
import widgets/dialog
import ../controls
import ../current_ride
import ../input
import ../rules/bicycle { Effort }
import ../rules/ride { Ride, speedometer_ticks }
import ../rules/units { km_per_hour, tick_length }
import ../scene/saddle
import ../scene/screen { Screen }
import ../screens
import ../settings
import ../wording
import ./shadow_switch { ShadowSwitch }

fn ride_along(canvas: HTMLCanvasElement) {
  loop {
    current_ride.advance(await Window.next_frame())
    input.keep_focus("riding")
    screen = Screen.of(canvas) else continue
    paint(screen, current_ride.ride, current_ride.time.float_seconds())
  }
}

fn paint(screen: Screen, ride: Ride, time: F64) {
  claim before saddle.draw_road(_, route, meter) {
    identical(route, ride.route) and identical(meter, ride.meter_at(time))
  }

  saddle.draw_road(screen, ride.route, ride.meter_at(time), settings.wants_shadows)
  saddle.draw_handlebar(screen, controls.effort == :braking)
}

fn coaching() -> Text {
  pace = wording.pace(current_ride.ride.pace)
  if current_ride.time <= 0s {
    "This is {pace}. Watch how the road goes by."
  } else if current_ride.ride.has_speedometer() {
    "Your turn. Pedal in short bursts to hold {pace}."
  } else if current_ride.time < speedometer_ticks * tick_length + 3s {
    "Now keep that pace by sight alone."
  } else {
    ""
  }
}

pub view Riding() {
  live advice = coaching()

  <div class="riding" id="riding" tabindex="-1">
    <canvas role="img" aria-label="The road ahead" on.mount={await ride_along(element)}></canvas>
    <p class="coaching" class.silent={@advice.is_empty()} role="status">{@advice}</p>
    if current_ride.ride.has_speedometer() { <Speedometer/> }
    <HoldButton effort={:braking}><Icon name={icons.arrow_down}/>"Brake"</HoldButton>
    <HoldButton effort={:pedaling}><Icon name={icons.arrow_up}/>"Pedal"</HoldButton>
    <button class="pause" on.click={current_ride.pause(event.time_stamp)}>
      <Icon name={icons.pause}/>"Pause"
    </button>
    if current_ride.phase == :paused { <PauseDialog/> }
  </div>
}

view PauseDialog() {
  <dialog.Dialog
    aria-label="Paused"
    on.close={current_ride.resume(window.performance.now())}
    on.keydown={input.press_key_in_pause(event)}
  >
    <div class="stack">
      <h2>"Paused"</h2>
      <p>"You'll carry on at the speed that you had."</p>
      <ShadowSwitch/>
      <div class="row">
        <button class="primary" autofocus on.click={current_ride.resume(event.time_stamp)}>
          "Keep riding"
        </button>
        <button on.click={screens.give_up_ride()}>"Give up this ride"</button>
      </div>
    </div>
  </dialog.Dialog>
}

view Speedometer() {
  <div class="speedometer">
    <b>{km_per_hour(current_ride.ride.bicycle().speed).to_fixed(1)}</b>
    <small>"km/h"</small>
    <progress
      aria-label="Time left with the speedometer"
      max={speedometer_ticks}
      value={speedometer_ticks - current_ride.ride.ticks()}
    ></progress>
  </div>
}

view HoldButton(effort: Effort, children: view()) {
  // The empty on.pointermove makes the button hear a pointer that's let go outside it. A touch
  // mustn't turn into a long press, since by then the review may be under it.
  <button
    class="plain hold {effort.name}"
    aria-pressed={controls.effort == effort}
    on.pointerdown={input.press_hold_button(event, effort)}
    on.pointermove={}
    on.pointerup={input.release_hold_button(event)}
    on.pointercancel={input.release_hold_button(event)}
    on.keydown={input.press_key_on_hold_button(event, effort)}
    on.contextmenu.prevent={}
    on.touchstart.prevent={}
  >
    children()
  </button>
}
