// Whether a press on the picture is on the cat, where it sends her, and the marker that shows it.
import browser
import ../rules/cat { Cat, Errand }
import ../rules/hoops { Hoop }
import ../rules/room { Spot }
import ./lens { Pixel }
import ./paint { Pen }
import ./star

// A press on a hoop, or on its ring, means the very middle of the ring.
pub fn spot_for(pixel: Pixel) -> Spot {
  Hoop.all
      .first_where(hoop => {
        is_near(pixel, lens.project(hoop.center()))
          or is_near(pixel, lens.on_floor(hoop.ring_middle()))
      })
      ?.ring_middle()
    else lens.floor_at(pixel)
}

// She lies on top of the rings, but in the back corners a chair's hoop hangs in front of her.
pub fn is_on_cat(pixel: Pixel, cat: Cat) -> Bool {
  star.covers(cat, pixel)
    and not Hoop.all.any(hoop => is_near(pixel, lens.project(hoop.center()), across: 50, down: 25))
}

fn is_near(pixel: Pixel, target: Pixel, across: F64 = 66.0, down: F64 = 36.0) -> Bool {
  ((pixel.x - target.x) / across).hypot((pixel.y - target.y) / down) < target.scale
}

pub fn draw(pen: Pen, errand: Errand) {
  paint.at(pen, lens.on_floor(errand.to), () => {
    paw(pen, paint.ink, 2)
    paw(pen, if errand.pace == :run { paint.scarlet } else { paint.cream }, 0)
  })
}

fn paw(pen: Pen, color: Str, swell: F64) {
  paint.oval(pen, color, 0, 3, 9.0 + swell, 5.5 + swell)
  for (x, y) in [(-13.0, -3.0), (-5.0, -8.0), (5.0, -8.0), (13.0, -3.0)] {
    paint.oval(pen, color, x, y, 3.6 + swell, 3.0 + swell)
  }
}

expect spot_for(Pixel { x: 830.0, y: 170.0 }) == Hoop.colander.ring_middle()
expect spot_for(Pixel { x: 220.0, y: 845.0 }) == Hoop.chair.ring_middle()
expect spot_for(Pixel { x: 800.0, y: 400.0 }) == Spot { x: 0.0, z: 0.0 }

test "a press is on her body or her head, whichever way she faces, and not on her tail" {
  (way, z) = (each(-1.0, 1.0), each(0.0, 270.0, 520.0))
  var cat = Cat(Spot { x: -10.0 * way, z })
  cat.send(Spot { x: 0.0, z }, :stroll)
  for _ in 0..20 { cat.advance(:opening_day, 0) }

  // Each place is so far ahead of her middle, and so high.
  on_her = [(0.0, 25.0), (-62.0, 22.0), (-20.0, 56.0), (0.0, -5.0), (85.0, 25.0), (92.0, 63.0)]
  for (ahead, high) in on_her {
    expect is_on_cat(lens.project(Spot { x: ahead * way, z }.raised(high)), cat)
  }

  for (ahead, high) in [(-110.0, 10.0), (130.0, 0.0), (130.0, 25.0), (-20.0, 75.0), (0.0, -20.0)] {
    expect not is_on_cat(lens.project(Spot { x: ahead * way, z }.raised(high)), cat)
  }
}

test "a hoop that hangs in front of her is still the hoop" {
  cat = Cat(Spot { x: -600.0, z: 0.0 })
  (on_hoop, below_it) = (Pixel { x: 250.0, y: 590.0 }, Pixel { x: 250.0, y: 610.0 })
  expect star.covers(cat, on_hoop) and not is_on_cat(on_hoop, cat)
  expect spot_for(on_hoop) == Hoop.chair.ring_middle() and is_on_cat(below_it, cat)
}
