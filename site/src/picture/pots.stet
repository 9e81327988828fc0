// The pots and the crockery. Those that hang are drawn from their hooks, and the rest from their
// feet.
import browser
import ./lens { Pixel }
import ./paint { Pen, box, brass, copper, crimson, disc, ink, line, oval, shape }

const shine = "#e39152"
const iron = "#24100f"
const china = "#d9bf92"
const rail_y = 58.0
const shelf_y = 196.0

pub fn draw(pen: Pen) {
  line(pen, brass, 6, "M510 {rail_y}H1090M530 0v{rail_y}M1070 0v{rail_y}")
  hang(pen, 578, 1.0, () => saucepan(pen))
  hang(pen, 668, 0.8, () => skillet(pen, copper))
  hang(pen, 718, 1.0, () => ladle(pen))
  hang(pen, 800, 1.0, () => colander(pen))
  hang(pen, 884, 1.0, () => whisk(pen))
  hang(pen, 936, 0.8, () => saucepan(pen))
  hang(pen, 1022, 1.0, () => skillet(pen, iron))

  for left in [290.0, 1110.0] { shelf(pen, left) }

  stand(pen, 401, shelf_y, () => kettle(pen))
  for x in [1142.0, 1199.0, 1256.0] { stand(pen, x, shelf_y, () => teacup(pen)) }

  for (x, y) in [(318.0, shelf_y), (1296.0, 464.0), (620.0, 464.0)] {
    stand(pen, x, y, () => jar(pen))
  }

  stand(pen, 330, 456, () => stockpot(pen))
  stand(pen, 1105, 464, () => fruit_bowl(pen))
}

fn hang(pen: Pen, x: F64, scale: F64, pot: fn()) {
  paint.at(pen, Pixel { x, y: rail_y, scale }, pot)
  disc(pen, paint.gold, x, rail_y, 4)
}

fn stand(pen: Pen, x: F64, y: F64, pot: fn()) { paint.at(pen, Pixel { x, y }, pot) }

fn shelf(pen: Pen, left: F64) {
  line(pen, brass, 3, "M{left + 18.0} {shelf_y + 36.0}q0-26 22-28m120 0q22 2 22 28")
  box(pen, "#84431d", left, shelf_y, 200, 10, corner: 3)
}

fn saucepan(pen: Pen) {
  line(pen, brass, 7, "M0 4V40")
  disc(pen, shine, 0, 66, 31)
  disc(pen, copper, 0, 66, 27)
  line(pen, shine, 3, "M-19 64a19 19 0 0 1 15-17")
}

fn skillet(pen: Pen, metal: Str) {
  line(pen, "#84501f", 8, "M0 4V46")
  disc(pen, "#84501f", 0, 78, 37)
  disc(pen, metal, 0, 78, 33)
  line(pen, "#84501f", 2, "M-24 76a24 24 0 0 1 20-22")
}

fn ladle(pen: Pen) {
  line(pen, brass, 4, "M0 0V70")
  oval(pen, brass, 0, 80, 12, 14)
}

fn whisk(pen: Pen) {
  line(pen, brass, 6, "M0 0V36")
  line(pen, brass, 1.5, "M0 36c-40 70 40 70 0 0c-18 70 18 70 0 0")
}

fn colander(pen: Pen) {
  shape(pen, copper, "M-40 46a40 40 0 0 1 80 0z")
  line(pen, shine, 4, "M-46 46h92")
  for row in 0..3 {
    for hole in -row - 1..=row + 1 { disc(pen, ink, F64(hole) * 9.0, 18.0 + F64(row) * 9.0, 2) }
  }
}

fn kettle(pen: Pen) {
  line(pen, brass, 4, "M-24-42c-6-44 54-44 48 0")
  shape(pen, copper, "M-36 0c-8-66 76-66 72-22l12-22 12-2-22 42-2 4z")
  line(pen, shine, 3, "M-26-16q2-20 16-26")
  disc(pen, brass, 0, -55, 5)
}

fn teacup(pen: Pen) {
  line(pen, china, 3, "M15-23c16-2 12 16-4 15M-20-2h40")
  shape(pen, china, "M-18-28h36c0 36-36 36-36 0z")
  line(pen, crimson, 3, "M-15-21h30")
}

fn jar(pen: Pen) {
  box(pen, "#a5561c", -16, -40, 32, 40, corner: 7)
  box(pen, brass, -14, -46, 28, 8, corner: 2)
  box(pen, china, -10, -27, 20, 16, corner: 2)
}

fn stockpot(pen: Pen) {
  line(pen, brass, 4, "M-38-32h76M-6-50h12")
  box(pen, copper, -31, -44, 62, 44, corner: 5)
  line(pen, shine, 3, "M-33-44h66M-22-34v24")
}

fn fruit_bowl(pen: Pen) {
  for (x, y) in [(0.0, -36.0), (-17.0, -26.0), (17.0, -26.0)] { disc(pen, "#c9741f", x, y, 13) }

  shape(pen, china, "M-38-24h76q-6 20-24 24h-28q-18-4-24-24z")
}
