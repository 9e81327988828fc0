// The scarlet drapes that make the kitchen a stage.
import browser
import ./lens { Pixel }
import ./paint { Pen, crimson, disc, gold, line, scarlet, shape }

const drape = "M0 0H150C146 200 110 380 34 470C54 600 58 760 50 900H0z"
const folds = "M112 0C110 200 84 370 26 466M72 0C72 200 58 360 16 464M32 0C34 200 28 350 6 460"
const lower_folds = "M22 486C36 620 36 760 32 900M8 486C14 620 14 760 10 900"

// This runs down the left drape's hem and up the right one's.
const opening = "M150 0C146 200 110 380 34 470C54 600 58 760 50 900H1550C1542 760 1546 600 1566 470C1490 380 1454 200 1450 0z"

// Down by the floor, the hems are at least this far from the middle of the picture.
const clear_half_width = 745.0

// Makes what's drawn next pass behind the drapes. It stands at this pixel, and reaches this far to
// either side at that pixel's scale. Clipping is slow, so it's skipped unless that's near one.
pub fn clip_if_near(pen: Pen, at: Pixel, reach: F64) {
  extent = (at.x - lens.width / 2.0).abs() + reach * at.scale
  if extent > clear_half_width { pen.clip(Path2D(opening)) }
}

pub fn draw(pen: Pen) {
  side(pen)
  paint.apart(pen, () => {
    pen.translate(lens.width, 0)
    pen.scale(-1, 1)
    side(pen)
  })

  for scallop in 0..20 {
    left = F64(scallop) * 80.0
    hem = "M{left} 12q40 34 80 0"
    shape(pen, if scallop % 2 == 0 { scarlet } else { crimson }, "{hem}V0H{left}z")
    line(pen, gold, 3, hem)
    disc(pen, gold, left, 20, 4)
  }
}

fn side(pen: Pen) {
  line(pen, "rgb(20 2 6 / 0.3)", 30, drape)
  pen.fill_style = paint.fade(pen, 0, lens.height, [crimson, scarlet, "#a81824", "#5a0d17"])
  pen.fill(Path2D(drape))
  line(pen, "rgb(60 4 12 / 0.4)", 11, folds)
  line(pen, "rgb(60 4 12 / 0.4)", 6, lower_folds)
  line(pen, gold, 4, "M150 0C146 200 110 380 34 470C54 600 58 760 50 900")
  line(pen, gold, 9, "M0 480q22 4 38-10")
}
