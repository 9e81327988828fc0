// A hoop's performers. They line its rim as they arrive, and when the last seat is taken they let
// themselves down into a wheeling chandelier. Each seated mote is drawn, as a bead or an acrobat.
import browser
import math { pi, tau }
import ../rules/hoops
import ../rules/room { Point, Spot }
import ../rules/troupe { Act }
import ./lens { Pixel }
import ./paint { Pen }

const strands = 10
const leap_ticks = 40.0
const unfurling_ticks = 100.0

// How far the chandelier has opened, from 0 to 1.
fn unfurling(act: Act, tick: Int) -> F64 {
  if not act.is_full() { return 0.0 }
  eased(F64(tick - act.arrivals[act.seated() - 1]) / unfurling_ticks)
}

// The light flares as the chandelier opens, and then settles.
pub fn draw_light(pen: Pen, act: Act, tick: Int) {
  if not act.is_full() { return }
  unfurled = unfurling(act, tick)
  center = lens.project(act.hoop.center())
  radiance = 0.34 * unfurled + 0.5 * (unfurled * pi).sin()
  paint.shining(pen, () => paint.glow(pen, "255 160 50", radiance, center.x, center.y + 26.0, 135))
}

pub fn draw_performers(pen: Pen, act: Act, tick: Int) {
  claim paint.trace_dot.calls.size == act.seated()

  unfurled = unfurling(act, tick)
  places = List.filled_by(act.seated(), seat => {
    offset = on_rim(act, seat, tick).toward(in_chandelier(act, seat, tick), unfurled)
    lens.project(act.hoop.center().plus(offset))
  })

  beads(pen, places, tick)
  if unfurled > 0.0 { acrobats(pen, places[..strands], 8.0 * unfurled, tick) }
}

fn eased(share: F64) -> F64 { 1.0 - (1.0 - min(share, 1.0)).powi(3) }

// The seats go once around the hoop, so the gap shows how many are left. A mote vaults to its own.
fn on_rim(act: Act, seat: Int, tick: Int) -> Point {
  landed = eased(F64(tick - act.arrivals[seat]) / leap_ticks)
  angle = tau * F64(seat) / F64(act.hoop.seats) + F64(tick) / 90.0
  radius = hoops.radius + 11.0 + F64(seat % 2) * 7.0
  Spot.at_angle(angle).times(radius * landed).raised(40.0 * (landed * pi).sin())
}

// The first on each strand flies out wide, and the rest hang from the hoop in a twisted basket.
fn in_chandelier(act: Act, seat: Int, tick: Int) -> Point {
  around = tau * F64(seat % strands) / F64(strands)
  wheel = F64(tick) / 70.0
  if seat < strands {
    return Spot.at_angle(around - wheel)
      .times(80.0)
      .raised(4.0 + 9.0 * (around * 2.0 + wheel * 3.0).sin())
  }

  down = F64(seat / strands - 1) / F64(act.hoop.seats / strands - 2)
  radius = 4.0 + 54.0 * (0.9 + down * (pi - 0.9)).sin() * (1.0 - 0.25 * down)
  Spot.at_angle(around + wheel + down * 0.7).times(radius).raised(-8.0 - 84.0 * down)
}

fn beads(pen: Pen, places: [Pixel], tick: Int) {
  paint.traced(pen, "#ffe49a", () => {
    for place in places { paint.trace_dot(pen, place, 2.2) }
  })

  paint.traced(pen, "white", () => {
    for seat in 0..places.size by 3 {
      paint.trace_glint(pen, places[seat], F64(tick) / 150.0 + F64(seat) * 0.618)
    }
  })
}

// They turn cartwheels: a head, two arms and two legs about each bead.
fn acrobats(pen: Pen, places: [Pixel], size: F64, tick: Int) {
  for index, place in places {
    paint.at(pen, Pixel { ..place, scale: place.scale * size / 8.0 }, () => {
      pen.rotate(F64(tick) / 22.0 + F64(index))
      paint.line(pen, paint.cream, 1.8, "M-8-7L0-3L8-7M-6 10L0 2L6 10")
      paint.line(pen, paint.gold, 4, "M0-3V2")
      paint.disc(pen, paint.cream, 0, -8, 2.8)
    })
  }
}
