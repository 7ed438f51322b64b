fn pattern(scenery: Scenery, hurries: Int, dawdles: Int, roads: Int, mean: Int = 0) -> Pattern {
  Pattern { scenery, changes: List.filled(roads, mean), mean, hurries, dawdles }
}

fn verdict_for(hurries: Int, dawdles: Int, roads: Int) -> LogbookVerdict {
  pattern(:fog, hurries, dawdles, roads).verdict()
}

test verdict_for {
  2, 0, 2  => :too_few_roads
  2, 0, 3  => :no_pattern
  3, 0, 3  => :usually_hurried
  0, 3, 3  => :usually_dawdled
  3, 1, 4  => :no_pattern
  1, 4, 5  => :usually_dawdled
  3, 0, 12 => :usually_hurried
  3, 0, 13 => :no_pattern
  5, 9, 16 => :usually_dawdled
  5, 9, 17 => :no_pattern
}

test "the widest margin leads, then the mean that's farthest that way, and then the legend" {
  (verdict, way) = each((LogbookVerdict.usually_hurried, 1), (LogbookVerdict.usually_dawdled, -1))
  for (fields, fog, named) in [
    ((3, 2_000), (4, 500), Scenery.fog),
    ((4, 500), (4, 501), Scenery.fog),
    ((4, -900), (4, 100), Scenery.fog),
    ((4, 500), (4, 500), Scenery.fields),
  ] {
    patterns = [(Scenery.fog, fog), (Scenery.fields, fields)].map(((scenery, (margin, mean))) => {
      pattern(scenery, max(way * margin, 0), max(-way * margin, 0), 8, mean: way * mean)
    })

    expect strongest(patterns, verdict)?.scenery == named
  }
}

test "a margin is a gap and not a count, and a scenery that isn't named never leads" {
  patterns = [pattern(:fields, 6, 3, 9), pattern(:walls, 0, 2, 9), pattern(:fog, 4, 0, 9)]
  expect strongest(patterns, :usually_hurried)?.scenery == Scenery.fog
  expect strongest(patterns, :usually_dawdled) is none
}
