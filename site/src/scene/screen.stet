// Keeps a canvas sharp and painted.
import browser
import ./curves { whole }
import ./shapes { Pen }

// A smooth picture matters more here than a sharp one, so a very large canvas gets fewer pixels.
const most_pixels = 2_600_000.0

// The size is in the canvas's own pixels, and `density` of those make one of the page's.
pub data Screen { pen: Pen, width: F64, height: F64, density: F64 }

// Fits the canvas to the room that it has. This is none while it has no room.
pub fn Screen.of(canvas: HTMLCanvasElement) -> Screen? {
  pen = try canvas.get_context("2d")
  (across, down) = (F64(canvas.client_width), F64(canvas.client_height))
  if across < 2.0 or down < 2.0 { return none }
  density = min(window.device_pixel_ratio, (most_pixels / (across * down)).sqrt())
  (width, height) = (whole(across * density), whole(down * density))
  if canvas.width != width { canvas.width = width }
  if canvas.height != height { canvas.height = height }
  Screen { pen, width: F64(width), height: F64(height), density }
}

// The page's own background, as style.css gives it.
pub fn Screen.paper_color(self) -> Text {
  window.get_computed_style(@pen.canvas).get_property_value("--paper")
}

pub fn prefers_stillness() -> Bool { Window.matches_media("(prefers-reduced-motion: reduce)") }
