// Poplars and their shadows.
import browser
import math { pi }
import ../rules/poplars { outer_ring, shade, shadow_reach }
import ./camera { Camera, Slice }
import ./color { hex }
import ./curves { blend, ease, scatter, whole }
import ./ground { Row }
import ./shapes { Pen, at }

const tree_line = 3.7
const shadow_sight = 45
const trunk = [at(-0.22, 0.0), at(-0.12, 3.0), at(0.12, 3.0), at(0.22, 0.0)]
const sunlit_bark = [at(-0.22, 0.0), at(-0.12, 3.0), at(-0.04, 3.0), at(-0.07, 0.0)]

// The sun is on the left, so each lighter layer of leaves is narrower and leans that way.
table Foliage | color: Int | lean: F64 | spread: F64 {
  shaded      | 0x2f5a3c   | 0.0       | 1.0
  middle      | 0x4f7d40   | -0.25     | 0.7
  sunlit      | 0x8fae4c   | -0.55     | 0.38
}

pub fn draw_poplar(pen: Pen, slice: Slice, side: F64) {
  tree = slice.place(side)
  size = slice.scale * blend(0.88, 1.12, scatter(tree, 0))
  shapes.placed(pen, slice.point(tree_line * side), size, () => {
    shapes.polygon(pen, slice.tint(hex(0x6b5b48)), trunk)
    shapes.polygon(pen, slice.tint(hex(0xa08c6c)), sunlit_bark)
    for layer in Foliage.all {
      pen.fill_style = slice.tint(hex(layer.color))
      draw_clumps(pen, tree, layer)
      draw_leaves(pen, tree, layer, 0.1 * ease(slice.depth, 34.0, 18.0))
    }
  })
}

// How far the crown reaches to each side, from its foot at 0 to its tip at 1.
fn girth(up: F64) -> F64 { 1.05 * (pi * up.pow(0.62)).sin() + 0.12 }

fn draw_clumps(pen: Pen, tree: Int, layer: Foliage) {
  clumps = 11
  for clump in 0..clumps {
    up = (F64(clump) + 0.5) / F64(clumps)
    stray = 0.4 * (scatter(tree, clump + clumps * Int(layer)) - 0.5)
    center = at(girth(up) * (layer.lean + stray), 2.3 + 9.5 * up + stray)
    shapes.fill_oval(pen, center, 0.85 * girth(up) * layer.spread, 0.3 + 0.85 * layer.spread)
  }
}

// Leaves roughen the edges of a tree that's near. They grow from nothing as it approaches.
fn draw_leaves(pen: Pen, tree: Int, layer: Foliage, size: F64) {
  if size <= 0.0 { return }
  for leaf in 0..48 {
    up = F64(leaf) / 66.0
    edge = blend(0.6, 1.2, scatter(tree + Int(layer), leaf + 40)) * F64(leaf % 2 * 2 - 1)
    center = at(girth(up) * (layer.lean + edge * layer.spread), 2.1 + 9.5 * up)
    shapes.fill_oval(pen, center, size, 2.1 * size)
  }
}

pub fn draw_shadows(pen: Pen, camera: Camera, rows: [Row], has_shadows: Bool) {
  fade = sideways_fade(pen)
  for ahead in -shadow_reach..shadow_sight {
    meter = whole(camera.meter) + ahead
    if not poplars.cast_shadow_at(camera.route, meter, has_shadows) { continue }
    crest = rows[max(ahead - shadow_reach, 0)].crest

    // Far shadows fade away, since perspective would squeeze them into hard lines.
    nearness = ease(F64(meter) - camera.meter, F64(shadow_sight), 12.0)
    shapes.faded(pen, nearness, () => draw_shadow(pen, camera, F64(meter), crest, fade))
  }
}

// Fades from the shadow's middle, at 0, to nothing at -1 and 1.
fn sideways_fade(pen: Pen) -> CanvasGradient {
  fade = pen.create_linear_gradient(-1, 0, 1, 0)
  for ring in -outer_ring..=outer_ring by 4 {
    offset = 0.5 + 0.5 * F64(ring) / F64(outer_ring)
    fade.add_color_stop(offset, hex(0x06101e).css(opacity: F64(shade(ring.abs())) / 1000.0))
  }

  fade
}

// A canvas has no perspective, so a shadow is laid down in thin bands. They meet on whole pixels,
// which keeps any pixel from being shaded twice.
fn draw_shadow(pen: Pen, camera: Camera, middle: F64, crest: F64, fade: CanvasGradient) {
  reach = F64(shadow_reach)
  var bottom = min(min(crest, camera.height), camera.slice(middle - reach).y).round()
  for ring in -outer_ring..outer_ring {
    along = reach * F64(ring) / F64(outer_ring)
    slice = camera.slice(middle + along)
    top = slice.y.round()
    if top >= bottom { continue }
    pen.save()
    pen.global_alpha *= F64(shade(ring.abs())) / F64(shade(0))
    pen.transform(7.0 * slice.scale, 0, 0, 1, slice.point(1.0 - 3.0 * along).x, 0)
    pen.fill_style = fade
    pen.fill_rect(-1, top, 2, bottom - top)
    pen.restore()
    bottom = top
  }
}
