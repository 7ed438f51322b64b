import ./rules/route { Route }
import ./rules/sample_rides { ridden }

test "the axis holds the whole ride, and leaves room on both sides of the pace" {
  expect Plot.of(Ride(Route(1), :easy)) == Plot { low: 18_000, high: 22_000 }
  expect Plot.of(ridden(Route(1), _ => :pedaling)) == Plot { low: 20_000, high: 50_000 }
  expect Plot.of(ridden(Route(1), _ => :braking)) == Plot { low: 5_000, high: 29_000 }
}
