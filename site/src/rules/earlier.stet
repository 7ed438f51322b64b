// Rides that were saved before the logbook kept a pace or passes. None is added any more.
import json { Json }
import ./findings { Effect, average }
import ./scenery { Scenery }

pub data EarlierRide { miss: Int, effects: List<Effect> }
pub EarlierRide is Json

pub type EarlierRides { pub readonly entries: List<EarlierRide> }
pub EarlierRides is Json

pub fn EarlierRides.new() -> EarlierRides { EarlierRides { entries: [] } }

pub fn read_earlier_rides(text: Str) -> EarlierRides? {
  json.decode_saved<EarlierRides>(text) catch _ { return read_one_by_one(text) }
}

// These rides share one text, and one that can't be read mustn't lose the others.
fn read_one_by_one(text: Str) -> EarlierRides? {
  saved = try json.try_decode<UnreadRides>(text)
  EarlierRides { entries: saved.entries.filter_map(it => json.try_decode<EarlierRide>(it.text())) }
}

data UnreadRides { entries: List<json.RawJson> }
UnreadRides is Json

pub fn EarlierRides.best_miss(self) -> Int? { @entries.map(it => it.miss).min() }

pub fn EarlierRides.usual_effect(self, scenery: Scenery) -> Effect? {
  effects = @entries.flat_map(entry => entry.effects.filter(it => it.scenery == scenery))
  Effect { scenery, change: try average(effects.map(it => it.change)) }
}
