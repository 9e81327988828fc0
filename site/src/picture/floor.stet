// The checkered floor, which is painted once in shade and again where the sun falls.
import browser
import ../rules/room { Spot }
import ./lens
import ./paint { Pen }

pub const wall_z = -50.0
const tile = 90.0

pub fn draw(pen: Pen, dark: Str, light: Str) {
  top = lens.on_floor(Spot { x: 0.0, z: wall_z }).y
  paint.box(pen, dark, 0, top, lens.width, lens.height - top)
  pen.begin_path()
  for row in 0..7 {
    for column in row % 2 - 12..12 by 2 {
      trace_tile(pen, Spot { x: F64(column) * tile, z: wall_z + F64(row) * tile })
    }
  }

  pen.fill_style = light
  pen.fill()
}

fn trace_tile(pen: Pen, corner: Spot) {
  start = lens.on_floor(corner)
  pen.move_to(start.x, start.y)
  for (x, z) in [(tile, 0.0), (tile, tile), (0.0, tile)] {
    next = lens.on_floor(corner.plus(Spot { x, z }))
    pen.line_to(next.x, next.y)
  }
}
