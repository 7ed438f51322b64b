// How far a point is to the left or the right of a crown, or 0 if it's inside.
fn clearance(crown: Crown, point: Point) -> F64 {
  var left = F64.infinity(), right = -F64.infinity()
  for i, from in crown.outline {
    to = crown.outline[(i + 1) % crown.outline.size]
    if not (min(from.y, to.y) <= point.y <= max(from.y, to.y)) { continue }
    x = blend(from.x, to.x, (point.y - from.y) / (to.y - from.y))
    (left, right) = (min(left, x), max(right, x))
  }

  max(max(left - point.x, point.x - right), 0.0)
}

// A full-grown leaf is 15 cm wide.
test "no leaf floats a whole leaf's width from the side of the first poplar" {
  crown = of(0, :shaded)
  expect crown.leaves.filter(it => it.y > 3.0 and clearance(crown, it) > 0.15) == []
}

// A leaf grows from nothing as its tree comes near, so only its middle is sure to be painted.
test "the middle of every leaf touches its crown, in every layer of every tree" {
  crown = of(each(0..variety), each(Foliage.shaded, Foliage.middle, Foliage.sunlit))
  expect crown.leaves.size == 56
  expect crown.leaves.filter(it => clearance(crown, it) > 1e-9) == []
}
