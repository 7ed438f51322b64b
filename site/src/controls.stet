// What the rider is holding down.
import ./rules/bicycle { Effort }

// Each key and finger is kept by itself, so that letting go of one leaves the others held. A key
// goes by its place, since Shift may change what it types before it's let go.
pub type Source = key(code: Text) | pointer(id: Int)

var held = Map<Source, Effort>()

// The brake wins if both are held.
pub live effort: Effort = if is_held(:braking) {
  :braking
} else if is_held(:pedaling) {
  :pedaling
} else {
  :coasting
}

fn is_held(wanted: Effort) -> Bool { @held.any((_, it) => it == wanted) }

pub fn hold(source: Source, wanted: Effort) { @held[source] = wanted }

pub fn release(source: Source) { _ = @held.swap_remove(source) }

pub fn release_all() { @held = Map() }

// What a key types comes first, and then its place on a US keyboard.
table effort_of_key(key: Str, code: Str) -> Effort? {
  "w" or "W" or "ArrowUp"   | _                     => :pedaling
  "s" or "S" or "ArrowDown" | _                     => :braking
  _                         | "KeyW" or "ArrowUp"   => :pedaling
  _                         | "KeyS" or "ArrowDown" => :braking
  _                         | _                     => none
}

pub fn effort_of(event: KeyEvent) -> Effort? {
  if event.ctrl or event.alt or event.meta { none } else { effort_of_key(event.key, event.code) }
}
