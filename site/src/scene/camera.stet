// Puts the road in perspective.
import ../rules/route { Route }
import ./color { Color, hex }
import ./curves { blend, ease, whole }
import ./fog { Bank }
import ./land
import ./shapes { Point }

// Anything closer than this many meters is drawn as if it were this far off, which is out of sight.
const nearest_depth = 0.3

// A gentle slope hardly shows on a screen, where it can't be felt, so hills are drawn twice as
// tall.
fn ground_level(route: Route, meter: F64) -> F64 { 2.0 * land.height(route, meter) }

// Where an eye is: how far along the road, how far right of its middle and how high above it.
pub data Eye { meter: F64, side: F64, height: F64 }

pub type Camera {
  pub readonly route: read Route,
  pub readonly width: F64,
  pub readonly height: F64,
  pub readonly meter: F64,
  pub readonly across: F64,
  pub readonly altitude: F64,
  pub readonly heading: F64,
  pub readonly horizon: F64,
  pub readonly focal_length: F64,
  pub readonly mist: F64,
  pub readonly air: Color,
  pub readonly visibility: F64,
  pub readonly bank: Bank?,
}
  // The lens depends on the picture's size alone. A wider one would feign speed.
  claim identical(@focal_length, 0.95 * min(1.2 * @width, @height))

pub fn Camera.new(route: Route, eye: Eye, width: F64, height: F64) -> Camera {
  claim identical((result.meter, result.width, result.height), (eye.meter, width, height))

  (behind, ahead) = (eye.meter - 3.0, eye.meter + 3.0)
  slope = (ground_level(route, ahead) - ground_level(route, behind)) / (ahead - behind)
  focal_length = 0.95 * min(1.2 * width, height)
  mist = land.mist(route, eye.meter)
  Camera {
    route,
    width,
    height,
    meter: eye.meter,
    across: land.bend(route, eye.meter) + eye.side,
    altitude: ground_level(route, eye.meter) + eye.height,
    heading: (land.bend(route, ahead) - land.bend(route, behind)) / (ahead - behind),
    horizon: 0.45 * height + slope * focal_length,
    focal_length,
    mist,
    air: hex(0xf3e6c8).toward(fog.gray, mist),
    visibility: blend(520.0.ln(), fog.visibility.ln(), mist).exp(),
    bank: Bank.ahead_of(route, eye.meter),
  }
}

// A slice across the road, as the camera sees it. `x` and `y` are the middle of the road on the
// canvas, `scale` is in pixels to the meter, and `haze` is how much of it the air hides. A bank of
// fog hides the share `fog` of the rest.
pub data Slice {
  meter: F64,
  depth: F64,
  x: F64,
  y: F64,
  scale: F64,
  haze: F64,
  air: Color,
  fog: F64,
}

pub fn Camera.slice(self, meter: F64) -> Slice {
  depth = max(meter - @meter, nearest_depth)
  scale = @focal_length / depth
  across = land.bend(@route, @meter + depth) - @across - @heading * depth
  Slice {
    meter,
    depth,
    x: @width / 2.0 + across * scale,
    y: @horizon + (@altitude - ground_level(@route, @meter + depth)) * scale,
    scale,
    haze: 1.0 - (-depth / @visibility).exp(),
    air: @air,
    fog: @bank?.cover(@meter, @visibility, max(meter, @meter)) else 0.0,
  }
}

pub fn Slice.point(self, side: F64, up: F64 = 0.0) -> Point {
  Point { x: @x + side * @scale, y: @y - up * @scale }
}

// On two roads with the same hills and bends, each point lands on the same spot of the canvas,
// whatever the scenery. The seed is what sets the bends.
pub proof fn scenery_never_changes_perspective(
  a: Route,
  b: Route,
  eye: Eye,
  width: F64,
  height: F64,
  meter: F64,
  side: F64,
  up: F64,
) {
  require a.seed == b.seed and a.has_same_hills(b)
  claim identical(
    Camera(a, eye, width, height).slice(meter).point(side, up: up),
    Camera(b, eye, width, height).slice(meter).point(side, up: up),
  )
}

// A number for this spot beside the road, by which to scatter what stands there. `side` is -1 for
// the left and 1 for the right.
pub fn Slice.place(self, side: F64) -> Int { whole(3.0 * @meter + side) }

// How much to show of a detail that's gone at `far` meters and whole at `near`. A small picture
// loses its details sooner, which keeps the replay's two panes quick to paint.
pub fn Slice.detail(self, far: F64, near: F64) -> F64 {
  ease(max(@depth, 600.0 / @scale), far, near)
}

// A color as it looks through the air.
pub fn Slice.tint(self, color: Color) -> Text {
  color.toward(@air, @haze).toward(fog.gray, @fog).css()
}

pub fn Slice.is_hidden(self) -> Bool { (1.0 - @haze) * (1.0 - @fog) < 0.005 }
