import browser
import ./rules/route { Route }
import ./scene/camera { Camera, Eye }
import ./scene/screen { Screen }
import ./scene/world

fn roll_along(canvas: HTMLCanvasElement) {
  route = Route(7)
  loop {
    now = await Window.next_frame()
    screen = Screen.of(canvas) else continue
    eye = Eye { meter: now / 100.0, side: 0.0, height: 1.5 }
    world.draw(screen.pen, Camera(route, eye, screen.width, screen.height), true)
  }
}

view Page() {
  <main class="road">
    <canvas role="img" aria-label="The road ahead" on.mount={await roll_along(element)}></canvas>
  </main>
}
