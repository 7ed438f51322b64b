import ./route { Route }

test "taps that each miss a whole number of ticks add up to the time that they were held" {
  held = each(1ms, 9ms, 11ms, 30ms, 175ms)
  effort = each(Effort.pedaling, Effort.braking)
  var presses = Presses(), ride = Ride(Route(7), :steady)
  for tap in 0..200 {
    presses.change(edit ride, 400ms * tap, effort)
    presses.change(edit ride, 400ms * tap + held, :coasting)
  }

  expect ride.track.count(it => it.effort == effort) == 200 * held / 20ms
}

// An effort is made for this many tens of microseconds. A frame comes before its end is heard, this
// many hundredths of a second after it began.
data Span { effort: Effort, length: u16, frame: u8 }

test "frames change no tick, and no effort gains or loses over half of one" (spans: [Span]) {
  var presses = Presses(), ride = Ride(Route(7), :steady), at = 0s
  var framed_presses = Presses(), framed_ride = Ride(Route(7), :steady)
  for span in spans + [Span { effort: :coasting, length: 0, frame: 0 }] {
    presses.change(edit ride, at, span.effort)
    framed_presses.change(edit framed_ride, at, span.effort)
    expect framed_ride.track == ride.track
    framed_ride.continue_to(at + 10ms * Int(span.frame), span.effort)
    at += 10us * Int(span.length)
  }

  if ride.is_finished() { return }
  for effort in Effort.all {
    held = spans.filter(it => it.effort == effort).sum(it => 10 * Int(it.length))
    expect (20_000 * ride.track[1..].count(it => it.effort == effort) - held).abs() <= 10_000
  }
}
