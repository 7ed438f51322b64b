test "every kind of scenery is met twice on the level and once on a hill" (seed: u16) {
  route = Route(seed)
  for kind in Scenery.all {
    passes = route.stretches.filter(it => it.scenery == kind)
    expect passes.size == 3 and passes.count(it => it.steepness == 0) == 2
  }
}

test "any kind of scenery can come first" {
  expect Set.of(List.filled_by(60, seed => Route(u16(seed)).stretches[0].scenery)).size == 5
}

test "the stretches run from 60 m to 960 m" {
  route = Route(1)
  expect route.stretch_at(60 * steps_per_meter - 1) is none
  expect route.stretch_at(60 * steps_per_meter) == route.stretches[0]
  expect route.stretch_at(960 * steps_per_meter - 1) == route.stretches[14]
  expect route.stretch_at(960 * steps_per_meter) is none
}

test "a level stretch never slopes, and a hill comes down as far as it goes up" (seed: u16) {
  route = Route(seed)
  for index, stretch in route.stretches {
    grades = List.filled_by(60, meter => route.grade_at(start_of(index) + meter * steps_per_meter))
    expect grades.sum() == 0 and grades[15] == stretch.steepness
    expect grades.all(grade => grade == 0) == stretch.is_level()
  }
}

// The proofs that scenery never changes the speed compare roads with the same hills. So they'd
// allow a road whose fog always had the steepest climb.
test "no kind of scenery gets steeper hills than another, or more of the rises" {
  stretches = List.filled_by(1000, seed => Route(u16(seed))).flat_map(it => it.stretches)
  for kind in Scenery.all {
    hills = stretches.filter(it => it.scenery == kind and not it.is_level())
    expect 49_000 < hills.sum(it => Int(it.steepness).abs()) < 51_000
    expect 550 < hills.count(it => it.steepness > 0) < 650
  }
}

// What a rider does on a hill carries over, so it mustn't land on one kind more than another.
test "every kind of scenery comes once just before a hill, and once just after" (seed: u16) {
  stretches = Route(seed).stretches
  hills = List.filled_by(stretch_count, i => i).filter(i => not stretches[i].is_level())
  for kind in Scenery.all {
    expect hills.count(i => stretches[i - 1].scenery == kind) == 1
    expect hills.count(i => stretches[i + 1].scenery == kind) == 1
  }
}
