// The canvas, and the loop that paints it.
import browser
import ./game
import ./picture/scene { Scene }

// More rows than this cost frames and add little.
const most_rows = 1260

pub view Stage() {
  <canvas role="img" aria-label="A kitchen" on.mount={await paint_frames(element)}></canvas>
}

fn paint_frames(canvas: HTMLCanvasElement) {
  loop {
    rows = rows_wanted(canvas)
    scene = Scene.on(canvas, rows) else return
    while rows == rows_wanted(canvas) {
      scene.draw(game.show)
      _ = await Window.next_frame()
    }
  }
}

fn rows_wanted(canvas: HTMLCanvasElement) -> Int {
  (F64(canvas.client_height) * window.device_pixel_ratio).to_int_clamped(90, most_rows)
}
