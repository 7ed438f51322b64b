// Puts a ride's numbers into words.
import ./rules/findings { Findings, Pass }
import ./rules/ghost
import ./rules/patterns { Pattern, fewest_roads, strongest }
import ./rules/ride { Pace, Ride }
import ./rules/units { km_per_hour }

pub fn speed(value: Int) -> Text { "{km_per_hour(value).to_fixed(1)} km/h" }

pub fn pace(chosen: Pace) -> Text { "{chosen.speed / 1000} km/h" }

pub fn pass(ridden: Pass) -> Text {
  "{km_per_hour(ridden.entry).to_fixed(1)} → {speed(ridden.speed)}"
}

pub fn change(value: Int) -> Text {
  sign = if value.abs() < 50 { "" } else if value > 0 { "+" } else { "−" }
  "{sign}{speed(value.abs())}"
}

// `lead` is positive for being ahead.
pub fn gap(lead: F64, unit: Str) -> Text {
  if lead.abs() < 0.05 { return "side by side" }
  "{lead.abs().to_fixed(1)} {unit} {if lead > 0.0 { "ahead" } else { "behind" }}"
}

pub fn finishing_gap(ride: Ride) -> Text { gap(ghost.finish_time(ride) - ride.duration(), "s") }

pub fn headline(findings: Findings) -> Text {
  if not findings.is_fair() { return "That ride strayed too far to test the scenery." }
  hurry = findings.effects.first_where(it => findings.verdict(it) == :hurried)?.scenery
  dawdle = findings.effects.last_where(it => findings.verdict(it) == :dawdled)?.scenery
  match (hurry, dawdle) {
    (some(fast), some(slow)) => "You hurried {fast.setting} and dawdled {slow.setting}."
    (some(fast), none) => "You hurried {fast.setting}."
    (none, some(slow)) => "You dawdled {slow.setting}."
    (none, none) if findings.effects.any(it => findings.verdict(it) == :unconfirmed) =>
      "No scenery clearly fooled you."
    (none, none) => "None of the scenery fooled you."
  }
}

pub fn tally(pattern: Pattern) -> Text {
  roads = pattern.roads().with_noun("road", "roads")
  "Hurried on {pattern.hurries}, dawdled on {pattern.dawdles}, of {roads}"
}

pub fn logbook_headline(patterns: [Pattern]) -> Text {
  missing = fewest_roads - (patterns.first()?.roads() else 0)
  if missing > 0 {
    return "Ride {missing.with_noun("more road", "more roads")} to see what holds."
  }

  hurry = strongest(patterns, :usually_hurried)?.scenery
  dawdle = strongest(patterns, :usually_dawdled)?.scenery
  match (hurry, dawdle) {
    (some(fast), some(slow)) => "You usually hurry {fast.setting} and dawdle {slow.setting}."
    (some(fast), none) => "You usually hurry {fast.setting}."
    (none, some(slow)) => "You usually dawdle {slow.setting}."
    (none, none) => "No scenery keeps fooling you."
  }
}
