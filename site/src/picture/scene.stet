// The whole picture, from back to front.
import browser
import ../rules/show { Show }
import ./daylight
import ./dust
import ./kitchen
import ./lens
import ./paint { Pen }
import ./star

pub type Scene { pen: Pen, backdrop: HTMLCanvasElement }

// Takes over a canvas, and gives it `rows` rows of pixels.
pub fn Scene.on(canvas: HTMLCanvasElement, rows: Int) -> Scene? {
  backdrop = document.create_element("canvas")
  kitchen.draw(try fitted_pen(backdrop, rows))
  Scene { pen: try fitted_pen(canvas, rows), backdrop }
}

fn fitted_pen(canvas: HTMLCanvasElement, rows: Int) -> Pen? {
  canvas.width = rows * 16 / 9
  canvas.height = rows
  pen = try canvas.get_context("2d")
  pen.scale(F64(canvas.width) / lens.width, F64(rows) / lens.height)
  pen.line_cap = :round
  pen.line_join = :round
  pen
}

pub fn Scene.draw(self, show: Show) {
  @pen.draw_image(@backdrop, 0, 0, lens.width, lens.height)
  daylight.draw(@pen, show.time)
  dust.draw_fallen(@pen, show.troupe.loose)
  dust.draw_updraft(@pen, show.cat, show.seconds())
  star.draw(@pen, show.cat, show.seconds())
  dust.draw_aloft(@pen, show.troupe.loose, show.seconds())
}
