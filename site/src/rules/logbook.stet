// The saved rides in order, and which of them count.
import ./findings { Findings }
import ./ride { Pace }
import ./saved_ride { SavedRide }

// A saved ride without its recording. `id` is the key that it's stored under.
pub data Entry {
  key id: Text,
  number: Size,
  saved_at: Moment,
  seed: u16,
  pace: Pace,
  miss: Int,
  findings: Findings,
}

pub fn Entry.of(id: Str, saved: SavedRide) -> Entry {
  SavedRide { number, saved_at, seed, pace, miss, findings, .. } = saved
  Entry { id, number, saved_at, seed, pace, miss, findings }
}

pub fn entries_of(stored: Map<Text, SavedRide>) -> List<Entry> {
  stored.map((id, ride) => Entry.of(id, ride))
}

pub type Logbook { pub readonly entries: List<Entry> }
  // Rides are in the order saved, whatever their dates are.
  claim every i in 1..@entries.size { @entries[i - 1].number <= @entries[i].number }

// Rides that two tabs save at once can get the same number, and then their ids decide.
pub fn Logbook.new(entries: [Entry]) -> Logbook {
  claim is_permutation(result.entries, entries)

  Logbook { entries: entries.sorted_by(it => (it.number, it.id[..])) }
}

pub fn Logbook.next_number(self) -> Size {
  claim every entry in @entries { entry.number < result }

  (@entries.map(it => it.number).max() else return 0) + 1
}

// A ride with a higher number than the others goes at the end, and keeps them in their order,
// whichever have been forgotten and whatever order storage hands them over in.
pub proof fn a_saved_ride_goes_last(
  before: Map<Text, SavedRide>,
  id: Text,
  added: SavedRide,
  after: [Entry],
) {
  require every _, other in before { other.number < added.number }
  require is_permutation(after, entries_of(before) + [Entry.of(id, added)])
  claim Logbook(after).entries == Logbook(entries_of(before)).entries + [Entry.of(id, added)]

  the_highest_number_sorts_last(entries_of(before), Entry.of(id, added), after)
}

proof fn the_highest_number_sorts_last(before: [Entry], added: Entry, after: [Entry]) {
  require before.all_distinct(it => it.id) and is_permutation(after, before + [added])
  require every entry in before { entry.number < added.number }
  claim Logbook(after).entries == Logbook(before).entries + [added]
}

pub fn Logbook.rides_at(self, pace: Pace) -> List<Entry> { @entries.filter(it => it.pace == pace) }

// Repeats are included.
pub fn Logbook.best_miss(self, pace: Pace) -> Int? {
  claim (result is none) == every entry in @entries { entry.pace != pace }
  claim if result is some(best) {
    @entries.any(it => it.pace == pace and it.miss == best) and every entry in @entries {
      if entry.pace == pace { best <= entry.miss }
    }
  }

  @rides_at(pace).map(it => it.miss).min()
}

// The earliest ride of each road at this pace. On a repeat, the rider has seen the answers.
pub fn Logbook.counted(self, pace: Pace) -> List<Entry> {
  claim result == earliest_rides(@entries, pace)

  var counted = List<Entry>(), roads = Set<u16>()
  for at, entry in @entries {
    invariant every seed: u16 { roads.has(seed) == has_ridden(@entries[..at], seed, pace) }

    if entry.pace == pace and not roads.has(entry.seed) {
      roads.add(entry.seed)
      counted.push(entry)
    }
  }

  counted
}

// The ids of this pace's rides that don't count.
pub fn Logbook.repeats(self, pace: Pace) -> Set<Text> {
  counted_ids = Set.of(@counted(pace).map(it => it.id))
  Set.of(@rides_at(pace).map(it => it.id).filter(id => not counted_ids.has(id)))
}

spec fn earliest_rides(entries: [Entry], pace: Pace) -> [Entry] {
  claim every entry in result { entries.has(entry) }

  last = entries.last() else return []
  before = entries[..entries.size - 1]
  if last.pace == pace and not has_ridden(before, last.seed, pace) {
    earliest_rides(before, pace) + [last]
  } else {
    earliest_rides(before, pace)
  }
}

pub spec fn has_ridden(entries: [Entry], seed: u16, pace: Pace) -> Bool {
  any entry in entries { entry.seed == seed and entry.pace == pace }
}

// Saving a repeat, or a ride at another pace, leaves the rides that count as they were.
pub proof fn only_a_new_road_counts(before: Logbook, added: Entry, after: Logbook, pace: Pace) {
  require after.entries == before.entries + [added]
  claim if added.pace != pace or has_ridden(before.entries, added.seed, pace) {
    after.counted(pace) == before.counted(pace)
  } else {
    after.counted(pace) == before.counted(pace) + [added]
  }
}
