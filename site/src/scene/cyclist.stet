// A cyclist seen from behind, in meters.
import ./camera { Camera, Slice }
import ./color { hex }
import ./curves { ease }
import ./shapes { Pen, at }

// `crank` is the angle of the pedals.
pub data Cyclist {
  meter: F64,
  side: F64,
  crank: F64,
  is_braking: Bool = false,
  is_ghost: Bool = false,
}

const jersey = 0xc8492f
const shorts = 0x2c3340
const skin = 0xd9a17b
const rubber = 0x2b2826
const steel = 0x9aa1a5
const cream = 0xf6efdf

pub fn Cyclist.draw(self, pen: Pen, camera: Camera) {
  slice = camera.slice(@meter)

  // One who drops back fades out, and doesn't fill the picture.
  opacity = ease(slice.depth, 1.6, 3.2) * if @is_ghost { 0.78 } else { 1.0 }
  shapes.faded(pen, opacity, () => shapes.placed(pen, slice.point(@side), slice.scale, () => {
    if not @is_ghost { shapes.oval(pen, "#06101e1c", at(0.12, 0.0), 0.42, 0.07) }
    for hand in [-1.0, 1.0] { @draw_limbs(pen, slice, hand) }
    @draw_wheel(pen, slice)
    @draw_body(pen, slice)
  }))
}

// The ghost has the rider's lights and darks, in violet.
fn Cyclist.paint(self, slice: Slice, code: Int) -> Text {
  color = hex(code)
  lightness = (color.red + color.green + color.blue) / 765.0
  slice.tint(if @is_ghost { hex(0x5f58d8).toward(hex(0xffffff), lightness) } else { color })
}

fn Cyclist.draw_limbs(self, pen: Pen, slice: Slice, hand: F64) {
  grip = at(0.3 * hand, 1.05)
  shapes.line(pen, @paint(slice, steel), 0.035, [at(0.0, 1.05), at(0.37 * hand, 1.05)])
  shapes.line(pen, @paint(slice, jersey), 0.09, [
    at(0.17 * hand, 1.46),
    at(0.29 * hand, 1.26),
    grip,
  ])
  shapes.oval(pen, @paint(slice, skin), grip, 0.048, 0.052)

  lift = 0.15 * hand * @crank.sin()
  (knee, foot) = (at(0.16 * hand, 0.72 + 0.7 * lift), at(0.13 * hand, 0.32 + lift))
  shapes.line(pen, @paint(slice, skin), 0.095, [knee, foot])
  shapes.line(pen, @paint(slice, shorts), 0.14, [at(0.1 * hand, 1.0), knee])
  shapes.oval(pen, @paint(slice, cream), foot, 0.06, 0.065)
}

fn Cyclist.draw_wheel(self, pen: Pen, slice: Slice) {
  shapes.line(pen, @paint(slice, steel), 0.025, [at(-0.07, 0.35), at(0.0, 0.9), at(0.07, 0.35)])
  shapes.line(pen, @paint(slice, rubber), 0.06, [at(0.0, 0.03), at(0.0, 0.68)])
  shapes.line(pen, @paint(slice, jersey), 0.08, [at(0.0, 0.48), at(0.0, 0.72)])
  if @is_braking {
    shapes.oval(pen, "#ff3b2055", at(0.0, 0.74), 0.13, 0.13)
    shapes.oval(pen, "#ff6a4a", at(0.0, 0.74), 0.05, 0.05)
  }
}

fn Cyclist.draw_body(self, pen: Pen, slice: Slice) {
  shapes.oval(pen, @paint(slice, shorts), at(0.0, 1.01), 0.18, 0.12)
  shapes.oval(pen, @paint(slice, skin), at(0.0, 1.6), 0.08, 0.1)
  shapes.oval(pen, @paint(slice, cream), at(0.0, 1.69), 0.115, 0.095)
  back = [at(-0.16, 1.05), at(-0.21, 1.48), at(0.0, 1.55), at(0.21, 1.48), at(0.16, 1.05)]
  shapes.polygon(pen, @paint(slice, jersey), back)
  shapes.block(pen, @paint(slice, cream), at(-0.19, 1.28), 0.38, 0.07)
}
