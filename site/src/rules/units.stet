// The rules count in whole numbers, so that a ride comes out the same on every screen.

pub const ticks_per_second = 50
pub const tick_length = 1s / ticks_per_second

// Speeds are in meters an hour. The bicycle never quite stops, so every ride comes to an end.
pub const slowest = 5_000
pub const fastest = 50_000

pub type Speed = Int where slowest <= it <= fastest

// Distances are in steps. A step is how far one meter an hour goes in one tick, so each tick adds
// exactly the speed to the distance.
pub const steps_per_meter = 3600 * ticks_per_second

pub fn meters(steps: Int) -> F64 { F64(steps) / F64(steps_per_meter) }

pub fn seconds(ticks: Int) -> F64 { F64(ticks) / F64(ticks_per_second) }

pub fn km_per_hour(speed: Int) -> F64 { F64(speed) / 1000.0 }

pub fn meters_per_second(speed: Int) -> F64 { F64(speed) / 3600.0 }

expect meters(36_000 * ticks_per_second) == 10.0 and meters_per_second(36_000) == 10.0
