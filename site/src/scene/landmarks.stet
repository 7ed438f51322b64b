// What else stands along the route: the lane's fence, the far countryside and the finish.
import ./camera { Camera, Slice }
import ./color { hex }
import ./curves { blend, scatter }
import ./panel { Panel }
import ./shapes { Pen, at }

const fence_line = 3.3
const whitewash = hex(0xf6efdf)
const flags = [hex(0xd9533b), whitewash, hex(0x3f7fb5), hex(0xeab943)]
const roof = [at(-5.6, 3.4), at(-3.8, 6.0), at(3.8, 6.0), at(5.6, 3.4)]

pub fn draw_fence(pen: Pen, camera: Camera, near: Slice, side: F64) {
  rails = Panel.meter_from(camera, near, fence_line * side)
  for up in [0.4, 0.75] { rails.fill(pen, hex(0xe2d8c2), up, up + 0.08) }
  if near.meter.floor_mod(3.0) == 0.0 {
    top = near.point(fence_line * side - 0.05, up: 1.0)
    shapes.block(pen, near.tint(whitewash), top, 0.1 * near.scale, near.scale)
  }
}

// These keep far from the road, where they hardly seem to move.
pub fn draw_countryside(pen: Pen, camera: Camera, slice: Slice, side: F64, has_bales: Bool) {
  place = slice.place(side) + camera.route.seed
  (luck, remoteness) = (scatter(place, 80), scatter(place, 81))
  far_off = slice.point(side * blend(50.0, 170.0, remoteness))
  if luck < 0.06 {
    shapes.placed(pen, far_off, slice.scale * (0.6 + 8.0 * luck), () => draw_copse(pen, slice))
  } else if luck < 0.068 {
    shapes.placed(pen, far_off, slice.scale, () => draw_farmhouse(pen, slice))
  } else if luck < 0.13 and has_bales {
    foot = slice.point(side * blend(16.0, 48.0, remoteness))
    shapes.placed(pen, foot, slice.scale, () => draw_bale(pen, slice))
  }
}

fn draw_copse(pen: Pen, slice: Slice) {
  shapes.block(pen, slice.tint(hex(0x5c4e3e)), at(-0.3, 0.0), 0.6, 2.0)
  shapes.oval(pen, slice.tint(hex(0x3d6843)), at(0.2, 2.9), 3.2, 1.9)
  shapes.oval(pen, slice.tint(hex(0x4f7d44)), at(-0.2, 4.0), 2.3, 1.9)
  shapes.oval(pen, slice.tint(hex(0x7da04c)), at(-1.0, 4.4), 1.3, 1.1)
}

fn draw_farmhouse(pen: Pen, slice: Slice) {
  shapes.block(pen, slice.tint(whitewash), at(-5.0, 0.0), 10.0, 3.5)
  shapes.block(pen, slice.tint(whitewash), at(2.0, 5.0), 0.8, 1.9)
  shapes.polygon(pen, slice.tint(hex(0xb95f40)), roof)
  for x in [-3.4, -0.5, 2.4] {
    shapes.block(pen, slice.tint(hex(0x5d7486)), at(x, 1.1), 1.0, 1.4)
  }
}

fn draw_bale(pen: Pen, slice: Slice) {
  shapes.oval(pen, slice.tint(hex(0xb98a36)), at(0.45, 0.7), 0.8, 0.75)
  shapes.oval(pen, slice.tint(hex(0xf2d583)), at(0.0, 0.7), 0.72, 0.75)
  shapes.oval(pen, slice.tint(hex(0xdfb95e)), at(0.0, 0.7), 0.36, 0.38)
}

// A string of flags across the road.
pub fn draw_finish(pen: Pen, slice: Slice) {
  string = List.filled_by(13, knot => {
    x = F64(knot - 6) / 2.0
    at(x, 3.7 + 0.07 * x * x)
  })

  shapes.placed(pen, slice.point(0.0), slice.scale, () => {
    for flag in 0..12 {
      (left, right) = (string[flag], string[flag + 1])
      tip = at((left.x + right.x) / 2.0, (left.y + right.y) / 2.0 - 0.65)
      shapes.polygon(pen, slice.tint(flags[flag % flags.size]), [left, right, tip])
    }

    for x in [-3.07, 2.93] {
      shapes.block(pen, slice.tint(flags[0]), at(x, 0.0), 0.14, 4.5)
    }
  })
}
