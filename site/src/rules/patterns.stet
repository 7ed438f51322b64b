// What each kind of scenery does to the rider, road after road.
import ./findings { Effect, Findings, RideVerdict, average, is_held }
import ./logbook { Entry, Logbook, has_ridden, only_a_new_road_counts }
import ./ride { Pace, Ride }
import ./scenery { Scenery }

pub const fewest_roads = 3
const least_margin = 3

// What all the roads that count say of a scenery.
pub table LogbookVerdict | label: Str {
  usually_hurried        | "Usually hurried"
  usually_dawdled        | "Usually dawdled"
  no_pattern             | "No pattern"
  too_few_roads          | "Too few roads"
}

// `changes` has the scenery's effect on each road, and the tally is of those rides' own verdicts.
pub data Pattern { key scenery: Scenery, changes: List<Int>, mean: Int, hurries: Int, dawdles: Int }

fn Pattern.of(scenery: Scenery, rides: [Entry]) -> Pattern {
  claim result.scenery == scenery and result.changes.size == rides.size
  claim every i, ride in rides {
    ride.findings.effects.has(Effect { scenery, change: result.changes[i] })
  }

  claim result.mean == result.changes.sum() / rides.size
  claim result.hurries == rides.count(it => ride_verdict(it, scenery) == :hurried)
  claim result.dawdles == rides.count(it => ride_verdict(it, scenery) == :dawdled)
  claim if every ride in rides { keeps_entry_speeds(ride.findings) } {
    result.hurries == 0 and result.dawdles == 0
  }

  changes = rides.map(it => effect_of(it, scenery).change)
  Pattern {
    scenery,
    changes,
    mean: average(changes) else panic("a pattern needs a ride"),
    hurries: rides.count(it => ride_verdict(it, scenery) == :hurried),
    dawdles: rides.count(it => ride_verdict(it, scenery) == :dawdled),
  }
}

fn effect_of(ride: Entry, scenery: Scenery) -> Effect {
  claim result.scenery == scenery and ride.findings.effects.has(result)

  ride.findings.effects.first_where(it => it.scenery == scenery)
    else panic("a saved ride has an effect for each scenery")
}

fn ride_verdict(ride: Entry, scenery: Scenery) -> RideVerdict {
  ride.findings.verdict(effect_of(ride, scenery))
}

pub fn Pattern.roads(self) -> Int { @changes.size }

pub fn Pattern.verdict(self) -> LogbookVerdict {
  spec roads = @changes.size
  claim (result == :too_few_roads) == (roads < 3)
  claim (result == :usually_hurried)
    == (roads >= 3 and @hurries - @dawdles >= 3 and 4 * (@hurries - @dawdles) >= roads)
  claim (result == :usually_dawdled)
    == (roads >= 3 and @dawdles - @hurries >= 3 and 4 * (@dawdles - @hurries) >= roads)

  if @roads() < fewest_roads { return :too_few_roads }
  if @margin() < max(least_margin, @roads().ceil_div(4)) { return :no_pattern }
  if @hurries > @dawdles { :usually_hurried } else { :usually_dawdled }
}

fn Pattern.margin(self) -> Int { (@hurries - @dawdles).abs() }

// There's one for each scenery, in the legend's order, unless this pace has no rides.
pub fn patterns_at(logbook: Logbook, pace: Pace) -> List<Pattern> {
  spec rides = logbook.counted(pace)
  claim result.size == if rides.is_empty() { 0 } else { 5 }
  claim every i, pattern in result { pattern == Pattern.of(Scenery.all[i], rides) }
  claim if every entry in logbook.entries { keeps_entry_speeds(entry.findings) } {
    every pattern in result { pattern.hurries == 0 and pattern.dawdles == 0 }
  }

  counted = logbook.counted(pace)
  if counted.is_empty() { [] } else { Scenery.all.map(it => Pattern.of(it, counted)) }
}

// Of the sceneries with this verdict, the one that the headline names.
pub fn strongest(patterns: [Pattern], verdict: LogbookVerdict) -> Pattern? {
  claim (result is none) == every it in patterns { it.verdict() != verdict }
  claim if result is some(named) {
    patterns.has(named) and named.verdict() == verdict and every other in patterns {
      if other.verdict() == verdict { not outranks(other, named) }
    }
  }

  way = if verdict == :usually_hurried { 1 } else { -1 }
  patterns
    .filter(it => it.verdict() == verdict)
    .min_by(it => (-it.margin(), -way * it.mean, Int(it.scenery)))
}

// The widest margin comes first, then the mean that's farthest that way, and then the legend.
spec fn outranks(a: Pattern, b: Pattern) -> Bool {
  (a_margin, b_margin) = ((a.hurries - a.dawdles).abs(), (b.hurries - b.dawdles).abs())
  if a_margin != b_margin { return a_margin > b_margin }
  if a.mean == b.mean { return Int(a.scenery) < Int(b.scenery) }
  if a.verdict() == :usually_hurried { a.mean > b.mean } else { a.mean < b.mean }
}

// Saving a repeat, or a ride at another pace, never changes a scenery's mean, tally or verdict.
pub proof fn a_repeat_changes_nothing(before: Logbook, added: Entry, after: Logbook, pace: Pace) {
  require after.entries == before.entries + [added]
  require added.pace != pace or has_ridden(before.entries, added.seed, pace)
  claim if patterns_at(before, pace) returns earlier and patterns_at(after, pace) returns later {
    later == earlier
  }

  // The patterns come from the counted rides alone, and those are as they were.
  only_a_new_road_counts(before, added, after, pace)
}

// A rider whose speed varies by less than 0.45 km/h within each level stretch of every ride is
// never told that they usually hurry or dawdle, whatever they did on the hills.
pub proof fn a_held_speed_is_never_a_habit(logbook: Logbook, rides: [Ride], pace: Pace) {
  require every entry in logbook.entries {
    any ride in rides {
      Findings.of(ride.route, ride.track) returns _
        and entry.findings == Findings.of(ride.route, ride.track)
    }
  }

  require every ride in rides {
    every i, stretch in ride.route.stretches {
      if stretch.steepness == 0 { is_held(i, ride.track) }
    }
  }

  claim if patterns_at(logbook, pace) returns patterns {
    every pattern in patterns { pattern.verdict() is :no_pattern | :too_few_roads }
  }

  prove every entry in logbook.entries { keeps_entry_speeds(entry.findings) }
}

spec fn keeps_entry_speeds(findings: Findings) -> Bool {
  every pass in findings.passes { -450 < pass.speed - pass.entry < 450 }
}
