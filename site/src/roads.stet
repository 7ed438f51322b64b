// Which road to ride next. A road goes by its seed.
import router

// A link can name a road, which is offered until it has been ridden to the end.
pub var linked_seed = seed_in_address()

fn seed_in_address() -> u16? { u16.of(try (try router.query("road")).to_int()) }

pub fn random_seed() -> u16 { u16(Random.below(65_536)) }

pub fn mark_ridden(seed: u16) {
  if @linked_seed == seed { @linked_seed = none }
}
