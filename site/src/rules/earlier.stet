// Past rides, which together say more about a kind of scenery than any one of them can.
import json { Json }
import ./findings { Effect, Findings, average }
import ./scenery { Scenery }
import ./score { Score }

pub data EarlierRide { miss: Int, effects: List<Effect> }
pub EarlierRide is Json

pub type EarlierRides { pub readonly entries: List<EarlierRide> }
pub EarlierRides is Json

pub fn EarlierRides.new() -> EarlierRides { EarlierRides { entries: [] } }

// An unfair ride is left out, since its false effects would swamp the rest.
pub fn EarlierRides.record(edit self, score: Score, findings: Findings) {
  claim if findings.is_fair() {
    @entries == old @entries + [EarlierRide { miss: score.miss, effects: findings.effects }]
  } else {
    @entries == old @entries
  }

  if findings.is_fair() {
    @entries.push(EarlierRide { miss: score.miss, effects: findings.effects })
  }
}

pub fn EarlierRides.best_miss(self) -> Int? { @entries.map(it => it.miss).min() }

pub fn EarlierRides.usual_effect(self, scenery: Scenery) -> Effect? {
  effects = @entries.flat_map(entry => entry.effects.filter(it => it.scenery == scenery))
  Effect { scenery, change: try average(effects.map(it => it.change)) }
}
