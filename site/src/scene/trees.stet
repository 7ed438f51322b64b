// Poplars and their shadows.
import browser
import ../rules/poplars { outer_ring, shade, shadow_reach }
import ../rules/route { Route }
import ./camera { Camera, Slice }
import ./color { hex }
import ./crowns { Foliage }
import ./curves { blend, ease, scatter, whole }
import ./ground { Row }
import ./land
import ./screen { Screen }
import ./shapes { Pen, Point, at }

const tree_line = 3.7
const shadow_sight = 45

// A shadow at full strength needs this many pixels from top to bottom to look soft.
const shadow_room = 48.0

const trunk = [at(-0.22, 0.0), at(-0.12, 3.0), at(0.12, 3.0), at(0.22, 0.0)]
const sunlit_bark = [at(-0.22, 0.0), at(-0.12, 3.0), at(-0.04, 3.0), at(-0.07, 0.0)]

pub fn draw_poplar(pen: Pen, slice: Slice, side: F64) {
  tree = slice.place(side)
  size = slice.scale * blend(0.88, 1.12, scatter(tree, 0))
  shapes.placed(pen, slice.point(tree_line * side), size, () => {
    shapes.polygon(pen, slice.tint(hex(0x6b5b48)), trunk)
    shapes.polygon(pen, slice.tint(hex(0xa08c6c)), sunlit_bark)
    for layer in Foliage.all {
      crown = crowns.of(tree, layer)
      shapes.polygon(pen, slice.tint(hex(layer.color)), crown.outline)
      draw_leaves(pen, crown.leaves, 0.075 * slice.detail(24.0, 12.0), slice.y / size)
    }
  })
}

// Leaves roughen the edges of a tree that's near, in the pen's color. They grow from nothing as it
// approaches.
fn draw_leaves(pen: Pen, leaves: [Point], size: F64, highest_seen: F64) {
  if size <= 0.0 { return }
  for leaf in leaves {
    if leaf.y - 2.0 * size < highest_seen { shapes.fill_oval(pen, leaf, size, 2.0 * size) }
  }
}

pub fn draw_shadows(screen: Screen, camera: Camera, rows: [Row], has_shadows: Bool) {
  pen = screen.pen
  fade = sideways_fade(pen)
  for ahead in -shadow_reach..shadow_sight {
    meter = whole(camera.meter) + ahead
    if not poplars.cast_shadow_at(camera.route, meter, has_shadows) { continue }
    crest = rows[max(ahead - shadow_reach, 0)].crest
    shapes.faded(
      pen,
      strength(camera, F64(meter), screen.density),
      () => draw_shadow(pen, camera, F64(meter), crest, fade),
    )
  }
}

// The shadows' sight is shorter than a stretch, so it's enough to look at both ends of it.
pub fn are_close_shadows_in_sight(route: Route, meter: F64) -> Bool {
  [-shadow_reach, shadow_sight].any(
    ahead => land.scenery_at(route, meter + F64(ahead)) == some(:close_poplars)
  )
}

// Distance or a slope can squeeze a shadow into a few pixels. It fades as that happens, so that it
// never becomes a hard line. It goes by the page's pixels or the canvas's, whichever are larger.
fn strength(camera: Camera, middle: F64, density: F64) -> F64 {
  reach = F64(shadow_reach)
  pixels = (camera.slice(middle - reach).y - camera.slice(middle + reach).y) / max(density, 1.0)
  min(pixels / shadow_room, 1.0) * ease(middle - camera.meter, F64(shadow_sight), 25.0)
}

// Fades from the shadow's middle, at 0, to nothing at -1 and 1.
fn sideways_fade(pen: Pen) -> CanvasGradient {
  fade = pen.create_linear_gradient(-1, 0, 1, 0)
  for ring in -outer_ring..=outer_ring by 4 {
    offset = 0.5 + 0.5 * F64(ring) / F64(outer_ring)
    fade.add_color_stop(offset, hex(0x06101e).css(opacity: F64(shade(ring.abs())) / 1000.0))
  }

  fade
}

// A canvas has no perspective, so a shadow is laid down in thin bands. They meet on whole pixels,
// which keeps any pixel from being shaded twice.
fn draw_shadow(pen: Pen, camera: Camera, middle: F64, crest: F64, fade: CanvasGradient) {
  reach = F64(shadow_reach)
  var bottom = min(min(crest, camera.height), camera.slice(middle - reach).y).round()
  for ring in -outer_ring..outer_ring {
    along = reach * F64(ring) / F64(outer_ring)
    slice = camera.slice(middle + along)
    top = slice.y.round()
    if top >= bottom { continue }
    pen.save()
    pen.global_alpha *= F64(shade(ring.abs())) / F64(shade(0))
    pen.transform(7.0 * slice.scale, 0, 0, 1, slice.point(1.0 - 3.0 * along).x, 0)
    pen.fill_style = fade
    pen.fill_rect(-1, top, 2, bottom - top)
    pen.restore()
    bottom = top
  }
}
