// Rides that were saved before the logbook kept a pace or passes. None is added any more.
import json { Json }
import ./findings { Effect, average }
import ./scenery { Scenery }

pub data EarlierRide { miss: Int, effects: List<Effect> }
pub EarlierRide is Json

pub type EarlierRides { pub readonly entries: List<EarlierRide> }
pub EarlierRides is Json

pub fn EarlierRides.new() -> EarlierRides { EarlierRides { entries: [] } }

pub fn EarlierRides.best_miss(self) -> Int? { @entries.map(it => it.miss).min() }

pub fn EarlierRides.usual_effect(self, scenery: Scenery) -> Effect? {
  effects = @entries.flat_map(entry => entry.effects.filter(it => it.scenery == scenery))
  Effect { scenery, change: try average(effects.map(it => it.change)) }
}
