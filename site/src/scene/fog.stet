// Fog as it's seen from outside: a bank that lies across the road ahead. It gives way to the
// camera's own mist as the rider goes in.
import browser
import ../rules/route { Route }
import ./camera { Camera }
import ./color { hex }
import ./curves { blend, ease, scatter, whole }
import ./ground { Row, sight_meters }
import ./land { changing_meters }
import ./shapes { Pen, at }

pub const gray = hex(0xdde2df)

// This many meters of fog hide about two thirds of what's behind them.
pub const visibility = 11.0

// The bank is drawn as if it stood this far into its stretch, where it hides nearly everything.
const heart_meters = 30.0

// It's solid to this height from side to side, and its billows rise above that.
const solid_meters = 7.5

// `edge` is the meter where its stretch begins. `opacity` fades it in at the edge of sight.
pub data Bank { edge: F64, opacity: F64 }

// There's none to see from deep in another fog.
pub fn Bank.ahead_of(route: Route, meter: F64) -> Bank? {
  if land.mist(route, meter) >= 1.0 { return none }
  edge = try land.next_fog(route, meter)
  opacity = ease(edge - meter, F64(sight_meters), F64(sight_meters) - 50.0)
  if opacity > 0.0 { Bank { edge, opacity } } else { none }
}

// How many meters of full fog there are up to this place. The bank thickens from nothing at its
// edge.
fn Bank.thickness_to(self, meter: F64) -> F64 {
  inside = max(meter - @edge, 0.0)
  fringe = min(inside, changing_meters)
  fringe * fringe / (2.0 * changing_meters) + inside - fringe
}

// How much the bank hides of what's at `meter`, beyond what the air around the eye already does.
pub fn Bank.cover(self, eye: F64, eyes_visibility: F64, meter: F64) -> F64 {
  thickness = @thickness_to(meter) - @thickness_to(eye)
  @opacity * (1.0 - (thickness / eyes_visibility - thickness / visibility).exp())
}

// The bank against the sky. What stands in it or beyond it takes its color, so it has to be solid
// to the top of the poplars on the road, and of the copses and farms on either side.
pub fn draw_billows(pen: Pen, camera: Camera) {
  bank = camera.bank else return
  heart = camera.slice(bank.edge + heart_meters)
  shapes.faded(pen, bank.opacity, () => {
    // Gradients are slow to paint, so they're kept to the part that isn't solid.
    top = heart.point(0.0, up: 2.0 * solid_meters).y
    solid = heart.point(0.0, up: solid_meters).y.round()
    shapes.block(pen, gray.css(), at(0.0, solid), camera.width, camera.horizon + 2.0 - solid)
    pen.fill_style = thinning(pen.create_linear_gradient(0, heart.y, 0, top))
    pen.fill_rect(0, top, camera.width, solid - top)

    pen.fill_style = thinning(pen.create_radial_gradient(0, 0, 0, 0, 0, 1))
    for billow in -5..=5 {
      luck = if billow == 0 { 1.0 } else { scatter(whole(bank.edge) + billow, 0).powi(2) }
      radius = blend(17.0, 28.0, luck) * heart.scale

      // Until the bank has faded in, its solid part wouldn't hide where a billow stops.
      low = if bank.opacity < 1.0 { 0.0 } else { (heart.y - solid) / radius }
      shapes.placed(
        pen,
        heart.point(23.0 * F64(billow)),
        radius,
        () => pen.fill_rect(-1, low, 2, 1.0 - low),
      )
    }
  })
}

// Solid for its first half, and then fading smoothly to nothing.
fn thinning(gradient: CanvasGradient) -> CanvasGradient {
  for step in 0..=8 {
    along = 0.5 + F64(step) / 16.0
    gradient.add_color_stop(along, gray.css(opacity: ease(along, 1.0, 0.5)))
  }

  gradient
}

// Veils the ground under the bank and beyond it, apart from the rows that a hill hides.
pub fn draw_on_ground(pen: Pen, camera: Camera, rows: [Row]) {
  bank = camera.bank else return
  seen = rows.filter(it => it.slice.y <= it.crest)
  first = seen.find_last_where(it => it.slice.fog <= 0.0) else 0
  (top, bottom) = (ground.skyline(camera, rows), seen[first].crest + 1.0)
  wash = pen.create_linear_gradient(0, top, 0, bottom)

  // Each stop slows the wash, and only the first few rows are far apart. By the 70th it's solid.
  for index, row in reverse seen[first..] {
    if index < 8 or (index % 4 == 0 and index < 70) {
      wash.add_color_stop((row.crest - top) / (bottom - top), gray.css(opacity: row.slice.fog))
    }
  }

  pen.fill_style = wash
  pen.fill_rect(0, top, camera.width, bottom - top)

  // Distance or a dip can squeeze that wash into a hard line, so the bank's foot spills a little
  // way forward. It never covers the nearer half of the way there.
  heart = row_at(rows, bank.edge + heart_meters)
  halfway = row_at(rows, (camera.meter + bank.edge) / 2.0)
  spill = min(0.025 * camera.focal_length, halfway.crest - heart.crest)
  pen.fill_style =
    thinning(pen.create_linear_gradient(0, heart.crest - spill, 0, heart.crest + spill))
  shapes.faded(
    pen,
    heart.slice.fog,
    () => pen.fill_rect(0, top, camera.width, heart.crest + spill - top),
  )
}

// Anything that's out of sight gets the row at the horizon.
fn row_at(rows: [Row], meter: F64) -> read Row {
  rows[min(rows.partition_point(it => it.slice.meter < meter), rows.size - 1)]
}
