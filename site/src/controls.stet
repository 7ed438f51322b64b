// What the rider is holding down.
import ./rules/bicycle { Effort }

// Each key and finger is kept by itself, so that letting go of one leaves the others held. A key
// goes by its place, since Shift may change what it types before it's let go.
pub type Source = key(code: Text) | pointer(id: Int)

var held = Map<Source, Effort>()

// The brake wins if both are held.
pub live effort: Effort = if is_held(:braking) {
  :braking
} else if is_held(:pedaling) {
  :pedaling
} else {
  :coasting
}

fn is_held(wanted: Effort) -> Bool { @held.any((_, it) => it == wanted) }

pub fn hold(source: Source, wanted: Effort) { @held[source] = wanted }

pub fn release(source: Source) { _ = @held.swap_remove(source) }

pub fn release_all() { @held = Map() }
