// Where the poplars stand, and how much shade they may cast. They come in pairs, one on each side
// of the road, and a pair casts one long shadow across it. A shadow's shape and shade are the
// same at every speed. A picture in which shadows would flicker, such as a fast replay's, has none.
import ./route { Route }
import ./scenery { Scenery }
import ./units { fastest, steps_per_meter }

// A shadow reaches this many meters up the road from its middle, and as many down it.
pub const shadow_reach = 2

// A shadow fades out through rings, from 0 at its middle to this one at its edge.
pub const outer_ring = 40

pub type Ring = Int where 0 <= it <= outer_ring

// Fog has the same trees as the sparse poplars, so that the two differ only in their haze.
table spacing(scenery: Scenery) -> Int? {
  :close_poplars          => 5
  :sparse_poplars or :fog => 20
  :fields or :walls       => none
}

pub fn stand_at(route: Route, meter: Int) -> Bool {
  claim result == match route.stretch_at(meter * steps_per_meter)?.scenery {
    some(:close_poplars) => meter % 5 == 0
    some(:sparse_poplars) | some(:fog) => meter % 20 == 10
    else => false
  }

  stretch = route.stretch_at(meter * steps_per_meter) else return false
  gap = spacing(stretch.scenery) else return false
  (meter + 10) % gap == 0
}

pub fn cast_shadow_at(route: Route, meter: Int, has_shadows: Bool) -> Bool {
  claim if not has_shadows { not result }

  has_shadows and stand_at(route, meter)
}

// How opaque a shadow is, in thousandths.
pub fn shade(ring: Ring) -> Int {
  claim 0 <= result <= 120

  whole = outer_ring * outer_ring
  nearness = whole - ring * ring
  120 * nearness * nearness / (whole * whole)
}

// A shadow fades to nothing at its edge, and never by more than 0.5% from one ring to the next.
pub proof fn shadows_are_soft(ring: Ring) {
  claim shade(outer_ring) == 0
  claim if ring > 0 { 0 <= shade(ring - 1) - shade(ring) <= 5 }
}

// The rule against flicker. Even at the bicycle's top speed, fewer than three shadows go by in a
// second of watching, which plays `factor` seconds of the ride. The meters are i32s, since a far
// greater one would overflow as steps, and a claim says nothing where the code panics.
pub spec fn never_strobe(route: Route, has_shadows: Bool, factor: Int) -> Bool {
  every near: i32 {
    every far: i32 {
      if near < far
          and cast_shadow_at(route, near, has_shadows)
          and cast_shadow_at(route, far, has_shadows) {
        3 * (far - near) * 3600 > factor * fastest
      }
    }
  }
}

// Riding keeps that rule with all of its shadows. The replay has to leave some out, so its claim is
// on `chase.draw`.
pub proof fn riding_never_strobes(route: Route, has_shadows: Bool) {
  claim never_strobe(route, has_shadows, 1)
}

// Shadows never overlap and add up to something darker.
pub proof fn shadows_never_overlap(route: Route, near: Int, far: Int) {
  require near < far and cast_shadow_at(route, near, true) and cast_shadow_at(route, far, true)
  claim near + shadow_reach < far - shadow_reach
}
