// A rider pedals right up to the line, so their last presses land on the review. This keeps those
// from doing anything.
import browser
import ./controls
import ./current_ride
import ./screens

const quiet_ms = 1_000.0

// When the latest press of a pointer began, and that of each key. A press that isn't here is older.
var pointer_began = 0.0
var key_began = Map<Text, F64>()

live is_pointer_stray = is_stray(@pointer_began)

// A press goes by when it began, however long it's held and however late the page hears of it.
pub fn is_stray(began: F64) -> Bool {
  screens.stage is :reviewing_new_ride(_)
    and current_ride.phase is :finished(finished_at, _)
    and began < finished_at + quiet_ms
}

pub fn hear_pointer(event: PointerEvent) { @pointer_began = event.time_stamp }

pub fn hear_key(event: KeyEvent) {
  if controls.effort_of(event) is none and event.key != " " { return }
  if not event.repeat { @key_began[event.code] = event.time_stamp }
  if is_stray(@key_began.get(event.code) else 0.0) { event.prevent_default() }
}

// The events that follow a pointerdown are stopped before they reach a control. A listener that can
// stop a touch slows scrolling, so these go with the first press that isn't stray.
task stop_stray_pointers {
  run while @is_pointer_stray

  window.on_touchstart(event => stop(event), capture: true, passive: false)
  window.on_mousedown(event => stop(event), capture: true)
  window.on_auxclick(event => stop(event), capture: true)

  // A click that no pointer made, such as Enter's, has no count.
  window.on_click(event => if event.detail > 0 { stop(event) }, capture: true)
  await until not @is_pointer_stray
}

fn stop(event: Event) {
  event.prevent_default()
  event.stop_propagation()
}
