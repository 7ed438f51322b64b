// Paints everything that a camera sees, from the back to the front.
import ../rules/poplars
import ../rules/route { finish_line }
import ../rules/units { meters }
import ./camera { Camera, Slice }
import ./curves { ease, whole }
import ./cyclist { Cyclist }
import ./fog
import ./ground { Row, sight_meters }
import ./land
import ./landmarks
import ./screen { Screen }
import ./shapes { Pen, at }
import ./sky
import ./trees
import ./verge
import ./walls

pub fn draw(screen: Screen, camera: Camera, has_shadows: Bool, cyclists: [Cyclist] = []) {
  // A second coat would double the shadows' contrast.
  claim trees.draw_shadows.calls.size == 1

  pen = screen.pen
  rows = ground.rows(camera)
  sky.draw(pen, camera)
  fog.draw_billows(pen, camera)
  ground.draw(pen, camera, rows)
  trees.draw_shadows(screen, camera, rows, has_shadows)
  ground.draw_haze(pen, camera, rows)
  fog.draw_on_ground(pen, camera, rows)
  for row in reverse rows {
    if row.slice.is_hidden() { continue }

    // Things fade in at the edge of sight, so that nothing pops into view.
    opacity = ease(row.slice.depth, F64(sight_meters) - 2.0, F64(sight_meters) - 50.0)
    shapes.faded(pen, opacity, () => above_crest(pen, camera, row, () => {
      draw_roadside(pen, camera, row.slice)
      for cyclist in cyclists {
        if cyclist.meter.floor() == row.slice.meter { cyclist.draw(pen, camera) }
      }
    }))
  }
}

// Cuts off whatever a nearer hill hides. Clipping is slow, so it's done only behind one.
fn above_crest(pen: Pen, camera: Camera, row: Row, paint: fn()) {
  if row.crest < row.slice.y - 1.0 {
    shapes.clipped(pen, at(0.0, 0.0), camera.width, row.crest.round(), paint)
  } else {
    paint()
  }
}

fn draw_roadside(pen: Pen, camera: Camera, slice: Slice) {
  // What belongs at this meter is painted on both sides, and what doesn't is left out.
  spec here = land.scenery_at(camera.route, slice.meter)
  claim walls.draw_meter.calls.size == if here == some(:walls) { 2 } else { 0 }
  claim landmarks.draw_fence.calls.size == if here is none { 2 } else { 0 }
  claim trees.draw_poplar.calls.size
    == if poplars.stand_at(camera.route, whole(slice.meter)) { 2 } else { 0 }

  scenery = land.scenery_at(camera.route, slice.meter)
  for side in [-1.0, 1.0] {
    landmarks.draw_countryside(pen, camera, slice, side, scenery == some(:fields))
    if scenery is none { landmarks.draw_fence(pen, camera, slice, side) }
    if scenery == some(:walls) { walls.draw_meter(pen, camera, slice, side) }
    if poplars.stand_at(camera.route, whole(slice.meter)) { trees.draw_poplar(pen, slice, side) }
    verge.draw_meter(pen, camera, slice, side)
  }

  if slice.meter == meters(finish_line) { landmarks.draw_finish(pen, slice) }
}
