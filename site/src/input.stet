// What a key or a pointer does, wherever that's more than a click. The views hand them here.
//
// A press reaches the control that it's on, and then the page, unless it's in a dialog. While the
// bicycle moves, it goes on to current_ride.stet with its stamp. Just after the finish it's stray,
// and is stopped.
import browser
import ./current_ride
import ./rules/bicycle { Effort }
import ./rules/clocks { Stamp }
import ./screens

// The page hears these on every screen.

pub fn press_key(event: KeyEvent) {
  stop_stray_key(event)
  if current_ride.phase != :moving { return }
  if event.key == "Escape" {
    if take_escape(event) { current_ride.pause(event.time_stamp) }
  } else if effort_of(event) is some(wanted) {
    event.prevent_default()
    current_ride.hold(:key(event.code), wanted, event.time_stamp)
  }
}

pub fn release_key(event: KeyEvent) { current_ride.release(:key(event.code), event.time_stamp) }

pub fn press_pointer(event: PointerEvent) { @pointer_began = event.time_stamp }

// What a key types comes first, and then its place on a US keyboard.
table effort_of_key(key: Str, code: Str) -> Effort? {
  "w" or "W" or "ArrowUp"   | _                     => :pedaling
  "s" or "S" or "ArrowDown" | _                     => :braking
  _                         | "KeyW" or "ArrowUp"   => :pedaling
  _                         | "KeyS" or "ArrowDown" => :braking
  _                         | _                     => none
}

fn effort_of(event: KeyEvent) -> Effort? {
  if event.ctrl or event.alt or event.meta { none } else { effort_of_key(event.key, event.code) }
}

// While nothing has the focus, a key reaches the page as a copy, without the time of its press. So
// a moving ride takes the focus back in each frame, for the element that has this id.
pub fn keep_focus(id: Str) {
  if current_ride.phase == :moving and document.active_element == document.body { Window.focus(id) }
}

task pause_when_away {
  loop {
    await Window.wait_for(["blur", "visibilitychange"])
    current_ride.pause(window.performance.now())
  }
}

// Pedal and Brake are held by a pointer, or by Space or Enter, which `release_key` lets go of.

pub fn press_hold_button(event: PointerEvent, effort: Effort) {
  if event.button == 0 {
    current_ride.hold(:pointer(event.id), effort, event.time_stamp)
  }
}

pub fn release_hold_button(event: PointerEvent) {
  current_ride.release(:pointer(event.id), event.time_stamp)
}

pub fn press_key_on_hold_button(event: KeyEvent, effort: Effort) {
  if event.key is " " | "Enter" {
    current_ride.hold(:key(event.code), effort, event.time_stamp)
  }
}

// A key that turns something on and off acts once, however long it's held. Otherwise Escape would
// close the pause that it opened, and Enter on Play would flash a fast replay's shadows.

// Returns true for a key's first press, and keeps the browser from acting on its repeats.
fn take_once(event: KeyEvent) -> Bool {
  if event.repeat { event.prevent_default() }
  not event.repeat
}

// The browser would close the dialog by itself, even with the same press that opens it.
fn take_escape(event: KeyEvent) -> Bool {
  event.prevent_default()
  take_once(event)
}

pub fn press_key_in_pause(event: KeyEvent) {
  if event.key == "Escape" and take_escape(event) { current_ride.resume(event.time_stamp) }
}

pub fn press_key_on_play(event: KeyEvent) {
  if event.key == "Enter" { _ = take_once(event) }
}

// A rider pedals right up to the line, so their last presses land on the review. Those are stray,
// and do nothing.

const quiet_ms = 1_000.0

// When the latest press of a pointer began, and that of each key. A press that isn't here is older.
var pointer_began: Stamp = 0.0
var key_began = Map<Text, Stamp>()

live is_pointer_stray = is_stray(@pointer_began)

// A press goes by when it began, however long it's held and however late the page hears of it.
fn is_stray(began: Stamp) -> Bool {
  screens.stage is :reviewing_new_ride(_)
    and current_ride.phase is :finished(finished_at, _)
    and began < finished_at + quiet_ms
}

fn stop_stray_key(event: KeyEvent) {
  if effort_of(event) is none and event.key != " " { return }
  if not event.repeat { @key_began[event.code] = event.time_stamp }
  if is_stray(@key_began.get(event.code) else 0.0) { event.prevent_default() }
}

// The events that follow a pointerdown are stopped before they reach a control. A listener that can
// stop a touch slows scrolling, so these go with the first press that isn't stray.
task stop_stray_pointers {
  run while @is_pointer_stray

  window.on_touchstart(event => stop(event), capture: true, passive: false)
  window.on_mousedown(event => stop(event), capture: true)
  window.on_auxclick(event => stop(event), capture: true)

  // A click that no pointer made, such as Enter's, has no count.
  window.on_click(event => if event.detail > 0 { stop(event) }, capture: true)
  await until not @is_pointer_stray
}

fn stop(event: Event) {
  event.prevent_default()
  event.stop_propagation()
}

// The chart acts on the pointerdown itself. That reaches it before `press_pointer` has heard of the
// press, and isn't one of the events that are stopped, so the chart has to ask.
pub fn starts_drag(event: PointerEvent) -> Bool {
  event.button == 0 and not is_stray(event.time_stamp)
}
