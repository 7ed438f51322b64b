import ./sample_logbooks { after_ride, morning, three_roads, without }

fn ids(entries: [Entry]) -> List<Text> { entries.map(it => it.id) }

test "only a road's earliest ride counts, and forgetting it makes the next one count" {
  logbook = after_ride(after_ride(three_roads(), :fog_dawdler, 7), :pace_keeper, 7)
  expect ids(logbook.counted(:steady))
    == ["fog_hurrier 7 steady", "fog_hurrier 8 steady", "fog_hurrier 9 steady"]
  expect ids(without(logbook, "fog_hurrier 7 steady").counted(:steady))
    == ["fog_hurrier 8 steady", "fog_hurrier 9 steady", "fog_dawdler 7 steady"]
}

test "a ride comes last even if the clock has been set back, and each pace has its own roads" {
  year_ago = morning - 365 * 24h
  logbook = after_ride(
    after_ride(three_roads(), :fog_dawdler, 7, at: year_ago),
    :fog_hurrier,
    7,
    pace: :brisk,
  )
  expect ids(logbook.rides_at(:steady)) == [
    "fog_hurrier 7 steady",
    "fog_hurrier 8 steady",
    "fog_hurrier 9 steady",
    "fog_dawdler 7 steady",
  ]
  expect logbook.counted(:steady) == three_roads().counted(:steady)
  expect ids(logbook.counted(:brisk)) == ["fog_hurrier 7 brisk"] and logbook.rides_at(:easy) == []
}

fn entry(id: Str, number: Size, seed: u16, pace: Pace, saved_at: Moment, miss: Int = 0) -> Entry {
  Entry { id, number, saved_at, seed, pace, miss, findings: Findings { passes: [], effects: [] } }
}

test "two rides with one number are in the same order in every tab" {
  (a, b) = (entry("a", 4, 7, :easy, morning + 1h), entry("b", 4, 7, :easy, morning))
  expect ids(Logbook([a, b]).entries) == ["a", "b"] and ids(Logbook([b, a]).entries) == ["a", "b"]
}

type Road = u16 where it < 3
type Step = save(Road, Pace, Moment, u8) | forget(u8)

test "a logbook agrees with a plain list, whatever the clock says" (steps: [Step]) {
  var logbook = Logbook([]), model = List<Entry>()
  for i, step in steps {
    match step {
      :save(seed, pace, at, miss) => {
        added = entry("{999 - i}", logbook.next_number(), seed, pace, at, miss: miss)
        logbook = Logbook([added] + logbook.entries.reversed())
        model.push(added)
      }
      :forget(choice) => if not model.is_empty() {
        logbook = without(logbook, model.remove(Int(choice) % model.size).id)
      }
    }

    for pace in Pace.all {
      rides = model.filter(it => it.pace == pace)
      expect logbook.rides_at(pace) == rides
      expect logbook.best_miss(pace) == rides.map(it => it.miss).sorted().first()
      for ride in rides {
        expect logbook.repeats(pace).has(ride.id) != logbook.counted(pace).has(ride)
      }

      expect logbook.counted(pace)
        == rides.filter(ride => rides.first_where(it => it.seed == ride.seed)?.id == ride.id)
    }
  }
}
