// Where a press on the picture sends the cat, and the marker that shows it.
import browser
import ../rules/cat { Errand }
import ../rules/hoops { Hoop }
import ../rules/room { Spot }
import ./lens { Pixel }
import ./paint { Pen }

// A press on a hoop, or on its mark, means the very middle of the mark.
pub fn spot_for(pixel: Pixel) -> Spot {
  Hoop.all
      .first_where(hoop => {
        is_near(pixel, lens.project(hoop.center())) or is_near(pixel, lens.on_floor(hoop.mark()))
      })
      ?.mark()
    else lens.floor_at(pixel)
}

fn is_near(pixel: Pixel, target: Pixel) -> Bool {
  ((pixel.x - target.x) / 66.0).hypot((pixel.y - target.y) / 36.0) < target.scale
}

pub fn draw(pen: Pen, errand: Errand) {
  paint.at(pen, lens.on_floor(errand.to), () => {
    paw(pen, paint.ink, 2)
    paw(pen, if errand.pace == :run { paint.scarlet } else { paint.cream }, 0)
  })
}

fn paw(pen: Pen, color: Str, swell: F64) {
  paint.oval(pen, color, 0, 3, 9.0 + swell, 5.5 + swell)
  for (x, y) in [(-13.0, -3.0), (-5.0, -8.0), (5.0, -8.0), (13.0, -3.0)] {
    paint.oval(pen, color, x, y, 3.6 + swell, 3.0 + swell)
  }
}

expect spot_for(Pixel { x: 830.0, y: 170.0 }) == Hoop.colander.mark()
expect spot_for(Pixel { x: 220.0, y: 845.0 }) == Hoop.chair.mark()
expect spot_for(Pixel { x: 800.0, y: 400.0 }) == Spot { x: 0.0, z: 0.0 }
