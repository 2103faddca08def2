// The canvas, and the loop that paints it.
import browser
import ./picture/geometry { Camera, Point }
import ./picture/land { Climate, draw_land }

fn animate(canvas: HTMLCanvasElement) {
  pen = canvas.get_context("2d") else return
  loop {
    clock = await Window.next_frame() / 1000.0
    camera = fit_to_screen(canvas) else continue
    origin = camera.to_canvas(Point(0, 0))
    pen.set_transform(camera.scale(), 0, 0, camera.scale(), origin.x, origin.y)
    draw_land(pen, camera.to_scene(0, 0), Climate { from: :long_rains, to: :long_rains }, clock)
  }
}

// Gives the canvas a pixel for each of the screen's. Returns none while it has no room.
fn fit_to_screen(canvas: HTMLCanvasElement) -> Camera? {
  width = (F64(canvas.client_width) * window.device_pixel_ratio).to_int_clamped(0, 8192)
  height = (F64(canvas.client_height) * window.device_pixel_ratio).to_int_clamped(0, 8192)
  if width == 0 or height == 0 { return none }
  if canvas.width != width { canvas.width = width }
  if canvas.height != height { canvas.height = height }
  Camera { width: F64(width), height: F64(height) }
}

pub view Stage() {
  <canvas id="tree" role="img" aria-label="The savanna" on.mount={await animate(element)}></canvas>
}
