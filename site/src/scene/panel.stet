import ./camera { Camera, Slice }
import ./color { Color }
import ./shapes { Pen }

// Something upright that runs along the road between two slices, `offset` meters right of its
// middle.
pub data Panel { near: Slice, far: Slice, offset: F64 }

// The panel overlaps the one beyond it, or a hairline would show between them.
pub fn Panel.meter_from(camera: Camera, near: Slice, offset: F64) -> Panel {
  overlap = min(near.depth.powi(2) / (2.0 * camera.focal_length), 1.0)
  Panel { near, far: camera.slice(near.meter + 1.0 + overlap), offset }
}

pub fn Panel.fill(self, pen: Pen, color: Color, low: F64, high: F64) {
  corners = [
    @near.point(@offset, up: low), @near.point(@offset, up: high),
    @far.point(@offset, up: high), @far.point(@offset, up: low),
  ]

  shapes.polygon(pen, @near.tint(color), corners)
}
