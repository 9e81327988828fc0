// The loose motes, and the column of warm air that lifts them.
import browser
import ../rules/air
import ../rules/cat { Cat }
import ../rules/mote { Mote }
import ./lens { Pixel }
import ./paint { Pen }

// A mote in the air leaves a faint streak, which lasts for this many seconds.
const streak_seconds = 0.07

pub fn draw_fallen(pen: Pen, motes: [Mote]) {
  claim speck.calls.size == motes.count(mote => mote.is_fallen())

  pen.fill_style = "#e2bd8a"
  for mote in motes {
    if mote.is_fallen() { speck(pen, mote) }
  }
}

pub fn draw_aloft(pen: Pen, motes: [Mote], seconds: F64) {
  claim speck.calls.size == motes.count(mote => not mote.is_fallen())

  aloft = motes.filter(mote => not mote.is_fallen())
  pen.begin_path()
  for mote in aloft {
    paint.trace_line(
      pen,
      lens.project(mote.at.plus(mote.velocity.times(-streak_seconds))),
      lens.project(mote.at),
    )
  }

  paint.shining(pen, () => paint.stroke(pen, "rgb(255 150 40 / 0.2)", 4))
  pen.fill_style = "#ffe49a"
  for mote in aloft { speck(pen, mote) }

  paint.traced(pen, "white", () => {
    for mote in aloft {
      paint.trace_glint(pen, lens.project(mote.at), seconds * 0.5 + mote.flair.phase * 9.0)
    }
  })
}

// At this size a square passes for a disc, and is much quicker to paint.
pub fn speck(pen: Pen, mote: Mote) {
  at = lens.project(mote.at)
  size = (2.0 + 1.6 * mote.flair.spread) * at.scale
  pen.fill_rect(at.x - size / 2.0, at.y - size / 2.0, size, size)
}

// Wisps rise just as far as the updraft does, so a player can see which hoops it would reach.
pub fn draw_updraft(pen: Pen, cat: Cat, seconds: F64) {
  claim trace_wisp.calls.size == if cat.heat == 0 { 0 } else { 5 }
  claim before trace_wisp(_, _, from, to, _) {
    identical(from, lens.project(cat.at.raised(0.0)))
      and identical(to, lens.project(cat.at.raised(F64(cat.heat * 7 / 12))))
  }

  if cat.heat == 0 { return }
  foot = lens.on_floor(cat.at)
  top = lens.project(cat.at.raised(F64(air.column_height(cat.heat))))
  pen.begin_path()
  for wisp in 0..5 { trace_wisp(pen, wisp, foot, top, seconds) }

  paint.stroke(pen, "rgb(255 170 70 / 0.17)", 4)
}

fn trace_wisp(pen: Pen, wisp: Int, foot: Pixel, top: Pixel, seconds: F64) {
  for step in 0..=24 {
    y = paint.blend(foot.y, top.y, F64(step) / 24.0)
    waver = 7.0 * (y / 34.0 + seconds * 5.0 + F64(wisp) * 1.9).sin()
    x = foot.x + (F64(wisp - 2) * 15.0 + waver) * foot.scale
    if step == 0 { pen.move_to(x, y) } else { pen.line_to(x, y) }
  }
}
