// The whole picture, from back to front.
import browser
import ../rules/room
import ../rules/show { Show }
import ./aim
import ./chandelier
import ./daylight
import ./dust
import ./heaps
import ./kitchen
import ./lens
import ./paint { Pen }
import ./rigging
import ./star
import ./sweepers

pub type Scene { pen: Pen, backdrop: Pen }

// Takes over a canvas, and gives it `rows` rows of pixels.
pub fn Scene.on(canvas: HTMLCanvasElement, rows: Int) -> Scene? {
  backdrop = try fitted_pen(document.create_element("canvas"), rows)
  kitchen.draw(backdrop)
  Scene { pen: try fitted_pen(canvas, rows), backdrop }
}

fn fitted_pen(canvas: HTMLCanvasElement, rows: Int) -> Pen? {
  canvas.width = rows * 16 / 9
  canvas.height = rows
  pen = try canvas.get_context("2d", alpha: false)
  pen.scale(F64(canvas.width) / lens.width, F64(rows) / lens.height)
  pen.line_cap = :round
  pen.line_join = :round
  pen
}

// A browser wipes a canvas when its graphics driver restarts, and the pen forgets its fitting.
pub fn Scene.is_wiped(self) -> Bool { @pen.line_cap != :round or @backdrop.line_cap != :round }

pub fn Scene.draw(self, show: Show) {
  // No mote is lost from the picture: each loose one gets a speck, and each seated one a bead.
  claim dust.speck.calls.size == show.troupe.loose.size
  claim paint.trace_dot.calls.size == show.troupe.acts.sum(act => act.seated())

  @pen.draw_image(@backdrop.canvas, 0, 0, lens.width, lens.height)
  daylight.draw(@pen, show.day, show.time)
  for act in show.troupe.acts { rigging.draw_ring(@pen, act) }

  dust.draw_fallen(@pen, show.troupe.loose)
  heaps.draw(@pen, show)
  if show.cat.errand is some(errand) { aim.draw(@pen, errand) }
  dust.draw_updraft(@pen, show.cat, show.seconds())
  draw_figures(@pen, show)

  for act in show.troupe.acts {
    chandelier.draw_light(@pen, act, show.ticks)
    rigging.draw_hoop(@pen, act)
    chandelier.draw_performers(@pen, act, show.ticks)
  }

  dust.draw_aloft(@pen, show.troupe.loose, show.seconds())
}

// The cat and the chairs, in order of depth, with the mice behind, between and in front of them.
fn draw_figures(pen: Pen, show: Show) {
  (cat_z, chairs_z) = (show.cat.at.z, rigging.chairs_z)
  is_cat_in_front = cat_z >= chairs_z
  sweepers.draw(pen, show, 0, min(cat_z, chairs_z))
  if not is_cat_in_front {
    star.draw(pen, show.cat, show.seconds())
    sweepers.draw(pen, show, cat_z, chairs_z)
  }

  rigging.draw_chairs(pen)
  heaps.draw_through_chair(pen, show)
  if is_cat_in_front {
    sweepers.draw(pen, show, chairs_z, cat_z)
    star.draw(pen, show.cat, show.seconds())
  }

  sweepers.draw(pen, show, max(cat_z, chairs_z), room.depth)
}
