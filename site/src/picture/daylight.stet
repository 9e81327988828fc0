// All that follows the time of day: the sky, the sunbeam, its patch, the clock and the dusk.
import browser
import math { pi, tau }
import ../rules/season { Day }
import ../rules/sun { Time }
import ./cloud { Cloud }
import ./floor
import ./lens { Pixel }
import ./paint { Pen, brass, disc, ink, line, shape }

const window_left = 682.0
const window_right = 918.0
const sill = 452.0
const arch = "M682 452V360a118 88 0 0 1 236 0V452z"
const glazing_bars = "M682 360h236M761 360v92M839 360v92M800 360v-88M800 360l-83-62M800 360l83-62"
const rooftops = "M682 452v-26l22-16 22 16v-10h10v-14h8v14h16v20h60v-12l26-20 26 20h14v-18h32v46z"

// How far evening has come on, from 0 until late afternoon to 1 at sunset.
fn dusk(time: Time) -> F64 { max((sun.progress(time) - 0.62) / 0.38, 0.0) }

pub fn draw(pen: Pen, day: Day, time: Time) {
  clock(pen, time)
  passing = cloud.in_view(day, time)
  evening = if time == sun.sunset { 0.62 } else { 0.5 * dusk(time) }
  gloom = paint.blend(evening, 1.0, 0.42 * (passing?.shade else 0.0))
  if gloom > 0.0 {
    paint.box(pen, "rgb(16 4 30 / {gloom.to_fixed(3)})", 0, 0, lens.width, lens.height)
  }

  sky(pen, time, passing)
  if sun.is_clouded(day, time) {
    absent_patch(pen, time)
  } else if time < sun.sunset {
    patch(pen, time)
    paint.shining(pen, () => beam(pen, time))
  }
}

fn sky(pen: Pen, time: Time, passing: Cloud?) {
  paint.apart(pen, () => {
    pen.clip(Path2D(arch))
    overhead = paint.mix((214, 122, 44), (44, 18, 62), dusk(time))
    skyline = paint.mix((250, 204, 104), (190, 44, 40), dusk(time))
    pen.fill_style = paint.fade(pen, 272, sill, [overhead, skyline])
    pen.fill(Path2D(arch))

    // The sun crosses the window the opposite way to its patch, and ends behind the roofs.
    x = 890.0 - 150.0 * sun.progress(time)
    y = 462.0 - 150.0 * (pi * (0.2 + 0.8 * sun.progress(time))).sin()
    paint.glow(pen, "255 236 170", 0.8, x, y, 75)
    disc(pen, paint.cream, x, y, 19)
    shade = passing?.shade else 0.0
    shape(pen, "rgb(60 40 84 / {(0.6 * shade).to_fixed(3)})", arch)
    if passing is some(near) { cloud.draw(pen, near, Pixel { x, y }) }
    shape(pen, paint.mix((176, 82, 40), (40, 10, 26), max(dusk(time), 0.7 * shade)), rooftops)
  })

  line(pen, paint.wood, 5, glazing_bars)
  line(pen, paint.wood, 15, arch)
  line(pen, brass, 3, arch)
  line(pen, brass, 6, "M800 459v-28a12 12 0 0 0-24 0M820 459v-9m-6 0h12")
}

fn patch_pixel(time: Time, across: F64, forward: F64) -> Pixel {
  lens.on_floor(sun.patch_spot(time, across, forward))
}

// The outline comes from the rules, so what looks sunny is just what warms the cat.
fn trace_patch(pen: Pen, time: Time) {
  corners = [(0.0, 0.0), (1.0, 0.0), (1.0, 1.0), (0.0, 1.0)]
  paint.polygon(pen, corners.map(((across, forward)) => patch_pixel(time, across, forward)))
}

// Under a cloud, this shows where to wait for the sun.
fn absent_patch(pen: Pen, time: Time) {
  trace_patch(pen, time)
  paint.stroke(pen, "rgb(246 194 68 / 0.4)", 2.5)
}

fn patch(pen: Pen, time: Time) {
  trace_patch(pen, time)
  for halo in [26.0, 14.0, 6.0] { paint.stroke(pen, "rgb(255 160 60 / 0.1)", halo) }

  paint.apart(pen, () => {
    pen.clip()
    dark = paint.mix((222, 128, 44), (188, 62, 32), dusk(time))
    floor.draw(pen, dark, paint.mix((250, 200, 98), (230, 116, 52), dusk(time)))
  })
}

// Each of the three panes throws a shaft of its own.
fn beam(pen: Pen, time: Time) {
  tint = paint.mix((255, 190, 80), (255, 96, 40), dusk(time))
  pen.fill_style = paint.fade(pen, 340, 790, ["black", tint, tint, "#603010"])
  pen.global_alpha = 0.085
  for pane in 0..3 {
    (left, right) = (F64(pane) * 0.345, F64(pane) * 0.345 + 0.31)
    for (top, forward) in [(340.0, 1.0), (396.0, 0.5), (sill, 0.0)] {
      paint.polygon(pen, [
        Pixel { x: window_left + (window_right - window_left) * left, y: top },
        Pixel { x: window_left + (window_right - window_left) * right, y: top },
        patch_pixel(time, right, forward),
        patch_pixel(time, left, forward),
      ])
      pen.fill()
    }
  }
}

fn clock(pen: Pen, time: Time) {
  paint.at(pen, Pixel { x: 200.0, y: 305.0 }, () => {
    disc(pen, brass, 0, 0, 42)
    disc(pen, "#d9bf92", 0, 0, 35)
    for hour in 0..12 { dial_mark(pen, F64(hour) / 12.0, 2, "M0-28v-3") }

    hours = F64(sun.minute_of_day(time)) / 60.0
    dial_mark(pen, hours / 12.0, 4, "M0 3V-17")
    dial_mark(pen, hours, 2, "M0 4V-26")
  })
}

fn dial_mark(pen: Pen, turns: F64, width: F64, path: Str) {
  paint.apart(pen, () => {
    pen.rotate(turns * tau)
    line(pen, ink, width, path)
  })
}
