import ../rules/ride { Ride }
import ../rules/route { Route }
import ../rules/sample_rides { Rider, aiming_at, with_fog }
import ../rules/units { steps_per_meter }

fn findings_of(ride: Ride) -> Findings { Findings.of(ride.route, ride.track) }

fn row_of(scenery: Scenery, findings: Findings) -> Row {
  effect = findings.effects.first_where(it => it.scenery == scenery) else panic("it has no effect")
  row_for(effect, findings)
}

fn passes(scenery: Scenery, findings: Findings) -> List<Text> {
  row = row_of(scenery, findings)
  [row.first, row.second]
}

fn verdict(scenery: Scenery, findings: Findings) -> Text {
  row = row_of(scenery, findings)
  "{wording.change(row.change)} {row.verdict.label}"
}

fn check_only_fields_stand_out(findings: Findings) {
  expect verdict(:fields, findings) == "−0.6 km/h Not confirmed"
  expect Scenery.all.count(it => verdict(it, findings).ends_with(" No clear effect")) == 4
  expect wording.headline(findings) == "No scenery clearly fooled you."
}

test "speed that's gained on the first hill shows in the entry speeds, and isn't confirmed" {
  findings =
    findings_of(aiming_at(it => if it.distance < 120 * steps_per_meter { 25_000 } else { 26_500 }))
  expect passes(:fields, findings) == ["25.0 → 25.0 km/h", "26.5 → 26.5 km/h"]
  check_only_fields_stand_out(findings)
}

test "the drift of a fixed rhythm isn't confirmed" {
  var ride = Ride(Route(7), :steady)
  while not ride.is_finished() {
    ride.tick(if ride.ticks() % 100 < 48 { :pedaling } else { :coasting })
  }

  check_only_fields_stand_out(findings_of(ride))
}

test "speeding up in fog and slowing between walls are both named" {
  findings = findings_of(Rider.fog_hurrier.ride(7))
  expect passes(:fog, findings) == ["23.0 → 27.0 km/h", "25.0 → 27.0 km/h"]
  expect verdict(:fog, findings) == "+2.0 km/h Hurried"
  expect verdict(:walls, findings) == "−2.0 km/h Dawdled"
  expect wording.headline(findings) == "You hurried in the fog and dawdled between the walls."
}

test "a hurry is named from a figure of 0.5 km/h, and only if it came on both passes" {
  expect verdict(:fog, with_fog((25_000, 25_575), (25_000, 25_575))) == "+0.5 km/h Hurried"
  expect verdict(:fog, with_fog((25_000, 29_000), (25_000, 25_000))) == "+1.6 km/h Not confirmed"
  slight = with_fog((25_000, 25_550), (25_000, 25_550))
  expect verdict(:fog, slight) == "+0.4 km/h No clear effect"
  expect wording.headline(slight) == "None of the scenery fooled you."
}

test "an entry speed can change the verdict, and leaves the figure as it was" {
  expect verdict(:fog, with_fog((26_550, 27_000), (26_550, 27_000))) == "+1.6 km/h Hurried"
  expect verdict(:fog, with_fog((26_551, 27_000), (26_550, 27_000))) == "+1.6 km/h Not confirmed"
  expect verdict(:fog, with_fog((26_550, 27_000), (26_551, 27_000))) == "+1.6 km/h Not confirmed"
}
