// Past rides, which together say more about a kind of scenery than any one of them can.
import json { Json }
import ./findings { Effect, Findings, average }
import ./scenery { Scenery }
import ./score { Score }

pub data Entry { miss: Int, effects: List<Effect> }
pub Entry is Json

pub type Logbook { pub readonly entries: List<Entry> }
pub Logbook is Json

pub fn Logbook.new() -> Logbook { Logbook { entries: [] } }

// An unfair ride is left out, since its false effects would swamp the rest.
pub fn Logbook.record(edit self, score: Score, findings: Findings) {
  claim if findings.is_fair() {
    @entries == old @entries + [Entry { miss: score.miss, effects: findings.effects }]
  } else {
    @entries == old @entries
  }

  if findings.is_fair() {
    @entries.push(Entry { miss: score.miss, effects: findings.effects })
  }
}

pub fn Logbook.best_miss(self) -> Int? { @entries.map(it => it.miss).min() }

pub fn Logbook.usual_effect(self, scenery: Scenery) -> Effect? {
  effects = @entries.flat_map(entry => entry.effects.filter(it => it.scenery == scenery))
  Effect { scenery, change: try average(effects.map(it => it.change)) }
}
