// The back of the kitchen. None of it moves, so it's painted once and kept.
import browser
import ./curtains
import ./floor
import ./lens
import ./paint { Pen, box, brass, disc, ink, line, oval, oxblood, shape, wood }
import ./pots

pub fn draw(pen: Pen) {
  wall(pen)
  floor.draw(pen, "#34090f", "#4c1a17")
  pen.fill_style = paint.fade(pen, 596, 680, ["rgb(20 2 6 / 0.6)", "rgb(20 2 6 / 0)"])
  pen.fill_rect(0, 596, lens.width, 84)

  for left in [520.0, 920.0, 1080.0, 1240.0] { cupboard(pen, left) }

  stove(pen)
  sink(pen)
  portrait_of_a_fish(pen)
  mouse_hole(pen)
  pots.draw(pen)
  curtains.draw(pen)
}

// The wallpaper is striped like a big top.
fn wall(pen: Pen) {
  box(pen, "#5a0d17", 0, 0, lens.width, 600)
  for stripe in 0..20 {
    left = F64(stripe) * 80.0 + 20.0
    box(pen, "#74121d", left, 0, 40, 600)
    line(pen, "rgb(246 194 68 / 0.1)", 1.5, "M{left} 0v600m40 0v-600")
  }

  pen.fill_style = paint.fade(pen, 0, 400, ["rgb(24 2 8 / 0.65)", "rgb(24 2 8 / 0)"])
  pen.fill_rect(0, 0, lens.width, 400)
  box(pen, "#2f0a0e", 0, 566, lens.width, 32)
  line(pen, "#6b3a18", 2, "M0 566H1600")
}

fn cupboard(pen: Pen, left: F64) {
  box(pen, ink, left, 470, 160, 128)
  box(pen, "#5f1219", left + 1.0, 476, 158, 110)
  for door in [left + 10.0, left + 84.0] {
    box(pen, oxblood, door, 490, 66, 86, corner: 4)
    line(pen, "#84501f", 1.5, "M{door + 8.0} 498h50v70h-50z")
  }

  for knob in [left + 72.0, left + 88.0] { disc(pen, brass, knob, 530, 3.5) }

  box(pen, "#84431d", left - 4.0, 464, 168, 13, corner: 3)
}

fn stove(pen: Pen) {
  box(pen, "#1d0b0e", 292, 462, 222, 136, corner: 6)
  box(pen, "#3a2022", 286, 456, 234, 14, corner: 4)
  line(pen, brass, 4, "M300 484h206")
  for door in [306.0, 410.0] {
    box(pen, "#301719", door, 500, 90, 80, corner: 8)
    line(pen, brass, 3, "M{door + 26.0} 513h38")
  }

  box(pen, "#120507", 320, 528, 62, 38, corner: 6)
  line(pen, "#4a2a26", 3, "M333 530v34m12 0v-34m12 0v34m12 0v-34")
  disc(pen, brass, 455, 547, 15)
  disc(pen, "#cdb489", 455, 547, 11)
  line(pen, ink, 2, "M455 547l-7 5")
}

fn sink(pen: Pen) {
  for pleat in 0..15 {
    color = if pleat % 2 == 0 { "#8f1420" } else { "#a8845c" }
    box(pen, color, 680.0 + F64(pleat) * 16.0, 500, 16, 95, corner: 7)
  }

  pen.fill_style = paint.fade(pen, 510, 596, ["rgb(24 2 8 / 0.7)", "rgb(24 2 8 / 0.25)"])
  pen.fill_rect(680, 510, 240, 86)
  box(pen, "#b1936c", 682, 468, 236, 52, corner: 10)
  box(pen, "#d9bf92", 676, 462, 248, 12, corner: 5)
}

fn portrait_of_a_fish(pen: Pen) {
  line(pen, brass, 1.5, "M1375 276l25-34 25 34")
  oval(pen, brass, 1400, 305, 54, 42)
  oval(pen, "#2b0b10", 1400, 305, 47, 35)
  shape(pen, "#c9a56e", "M1368 305q24-24 50-4l14-11v30l-14-11q-26 20-50-4z")
  disc(pen, ink, 1379, 302, 2)
  line(pen, wood, 1.5, "M1387 297q5 8 0 16m9-17q5 9 0 18")
}

// The audience.
fn mouse_hole(pen: Pen) {
  shape(pen, "#0d0204", "M1418 597v-14a16 18 0 0 1 32 0v14z")
  for eye in [1429.0, 1438.0] { disc(pen, paint.cream, eye, 585, 1.8) }
}
