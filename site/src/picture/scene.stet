// The whole picture, from back to front.
import browser
import ../rules/show { Show }
import ./aim
import ./chandelier
import ./daylight
import ./dust
import ./kitchen
import ./lens
import ./paint { Pen }
import ./rigging
import ./star

pub type Scene { pen: Pen, backdrop: Pen }

// Takes over a canvas, and gives it `rows` rows of pixels.
pub fn Scene.on(canvas: HTMLCanvasElement, rows: Int) -> Scene? {
  backdrop = try fitted_pen(document.create_element("canvas"), rows)
  kitchen.draw(backdrop)
  Scene { pen: try fitted_pen(canvas, rows), backdrop }
}

fn fitted_pen(canvas: HTMLCanvasElement, rows: Int) -> Pen? {
  canvas.width = rows * 16 / 9
  canvas.height = rows
  pen = try canvas.get_context("2d", alpha: false)
  pen.scale(F64(canvas.width) / lens.width, F64(rows) / lens.height)
  pen.line_cap = :round
  pen.line_join = :round
  pen
}

// A browser wipes a canvas when its graphics driver restarts, and the pen forgets its fitting.
pub fn Scene.is_wiped(self) -> Bool { @pen.line_cap != :round or @backdrop.line_cap != :round }

pub fn Scene.draw(self, show: Show) {
  // No mote is lost from the picture: each loose one gets a speck, and each seated one a bead.
  claim dust.speck.calls.size == show.troupe.loose.size
  claim dust.trace_dot.calls.size == show.troupe.acts.sum(act => act.seated())

  @pen.draw_image(@backdrop.canvas, 0, 0, lens.width, lens.height)
  daylight.draw(@pen, show.time)
  for act in show.troupe.acts { rigging.draw_mark(@pen, act) }

  dust.draw_fallen(@pen, show.troupe.loose)
  if show.cat.errand is some(errand) { aim.draw(@pen, errand) }
  dust.draw_updraft(@pen, show.cat, show.seconds())
  is_cat_in_front = show.cat.at.z >= rigging.chairs_z
  if is_cat_in_front { rigging.draw_chairs(@pen) }
  star.draw(@pen, show.cat, show.seconds())
  if not is_cat_in_front { rigging.draw_chairs(@pen) }

  for act in show.troupe.acts {
    chandelier.draw_light(@pen, act, show.ticks)
    rigging.draw_hoop(@pen, act)
    chandelier.draw_performers(@pen, act, show.ticks)
  }

  dust.draw_aloft(@pen, show.troupe.loose, show.seconds())
}
