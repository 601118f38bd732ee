// The canvas that shows the tank.
import browser
import ../paint/scene { Easel }
import ../play
import ../rules/frame { Frame }

// More pixels than this cost time, and can't be seen.
const sharpest_ratio = 2.0

pub view Stage() {
  <div class="stage">
    <canvas role="img" aria-label="The tank" on.mount={await paint(element)}></canvas>
  </div>
}

fn paint(canvas: HTMLCanvasElement) {
  pen = canvas.get_context("2d") else return
  easel = Easel(pen)
  loop {
    _ = await Window.next_frame()
    fit(canvas)
    easel.draw(Frame { width: F64(canvas.width), height: F64(canvas.height) }, play.tank, play.lens)
  }
}

fn fit(canvas: HTMLCanvasElement) {
  ratio = min(window.device_pixel_ratio, sharpest_ratio)
  width = (F64(canvas.client_width) * ratio).round().to_int_clamped()
  height = (F64(canvas.client_height) * ratio).round().to_int_clamped()
  if canvas.width == width and canvas.height == height { return }
  canvas.width = width
  canvas.height = height
}
