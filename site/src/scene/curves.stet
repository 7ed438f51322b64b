// Small numeric helpers for drawing.
import random

const scatter_table = make_scatter_table()

fn make_scatter_table() -> List<F64> {
  var rng = random.new(1)
  List.filled_by(509, _ => rng.float().round_to(3))
}

// A number from 0 to 1 that looks random, but is always the same for the same place and purpose. It
// keeps each stone and flower where it is from frame to frame, with nothing to store.
pub fn scatter(place: Int, purpose: Int) -> F64 {
  scatter_table[(place * 37 + purpose * 101).floor_mod(scatter_table.size)]
}

pub fn blend(from: F64, to: F64, share: F64) -> F64 { from + (to - from) * share }

// Goes smoothly from 0 to 1 as the value goes from `from` to `to`.
pub fn ease(value: F64, from: F64, to: F64) -> F64 {
  share = ((value - from) / (to - from)).clamp(0.0, 1.0)
  share * share * (3.0 - 2.0 * share)
}

pub fn whole(value: F64) -> Int { value.floor().to_int_clamped() }

expect (ease(1.0, 2.0, 4.0), ease(3.0, 2.0, 4.0), ease(1.0, 4.0, 2.0)) == (0.0, 0.5, 1.0)
expect [-0.5, 59.9, 60.0].map(whole) == [-1, 59, 60]
