// The hoops, the cords and chairs that they hang from, and their rings on the floor.
import browser
import math { tau }
import ../rules/hoops { Hoop }
import ../rules/room { Point, Spot }
import ../rules/troupe { Act }
import ./lens { Pixel }
import ./paint { Pen, brass, cream, gold, ink, line, outlined_line, scarlet }

pub const chairs_z = 470.0
const chairs_x = 610.0
const cord_length = 44.0
const timber_width = 7.0
const timber_edge = 4.0

fn circle(center: Point, radius: F64) -> List<Pixel> {
  List.filled_by(32, step => {
    lens.project(center.plus(Spot.at_angle(F64(step) * tau / 32.0).times(radius).raised(0.0)))
  })
}

// The ring where the cat should lie, with a plumb line up to its hoop.
pub fn draw_ring(pen: Pen, act: Act) {
  middle = lens.on_floor(act.hoop.ring_middle())
  paint.apart(pen, () => {
    pen.global_alpha = if act.is_full() { 0.35 } else { 0.9 }
    paint.polygon(pen, circle(act.hoop.ring_middle().raised(0.0), hoops.ring_radius))
    pen.fill_style = paint.crimson
    pen.fill()
    paint.stroke(pen, gold, 3)
    label = if act.is_full() { "★" } else { "{act.hoop.number()}" }
    caption(pen, label, 30, middle.x, middle.y + 2.0)
    if act.is_full() { return }

    pen.set_line_dash([1, 10])
    pen.begin_path()
    bob = Pixel { x: middle.x, y: middle.y - 26.0 }
    paint.trace_line(pen, bob, lens.project(act.hoop.center()))
    paint.stroke(pen, "rgb(246 194 68 / 0.3)", 1.5)
  })
}

// How far down the picture each hoop's cord is tied.
table knot_y(hoop: Hoop) -> F64 {
  :chair             => 492.0
  :high_chair        => 446.0
  :kettle or :teacup => 206.0
  :saucepan          => 155.0
  :skillet           => 172.0
  :colander          => 105.0
}

pub fn draw_hoop(pen: Pen, act: Act) {
  center = lens.project(act.hoop.center())
  (span, fork) = (hoops.radius * center.scale, center.y - cord_length)
  cords = "M{center.x - span} {center.y}L{center.x} {fork}L{center.x + span} {center.y}"
  line(pen, brass, 1.5, "{cords}M{center.x} {fork}V{knot_y(act.hoop)}")

  paint.polygon(pen, circle(act.hoop.center(), hoops.radius))
  paint.stroke(pen, ink, 10)
  paint.stroke(pen, gold, 6)
  if act.is_full() { return }
  paint.apart(pen, () => {
    pen.line_cap = :butt
    pen.set_line_dash([9, 9])
    paint.stroke(pen, scarlet, 6)
  })
}

fn caption(pen: Pen, text: Str, size: Int, x: F64, y: F64) {
  pen.font = "bold {size}px 'Times New Roman', serif"
  pen.text_align = :center
  pen.text_baseline = :middle
  pen.fill_style = cream
  pen.fill_text(text, x, y)
}

pub fn draw_chairs(pen: Pen) {
  paint.at(pen, lens.on_floor(Spot { x: -chairs_x, z: chairs_z }), () => chair(pen, 110))
  paint.at(pen, lens.on_floor(Spot { x: chairs_x, z: chairs_z }), () => {
    pen.scale(-1, 1)
    chair(pen, 150)
  })
}

// A bentwood chair, with a wooden spoon lashed to its back to hold out a hoop.
fn chair(pen: Pen, seat_height: F64) {
  pen.translate(0, -seat_height)
  rear = seat_height - 16.0
  for (color, timber) in [
    ("#6d3115", "M-30 {rear}L-24 0C-62-170 54-170 20 0L26 {rear}M-27 56h50"),
    ("#6d3115", "M-9 0C-28-124 22-124 6 0"),
    ("#8c451d", "M-32 6L-40 {seat_height + 10.0}M34 6L42 {seat_height + 10.0}M-36 70h74"),
  ] {
    outlined_line(pen, color, timber_width, timber_edge, timber)
  }

  paint.oval(pen, ink, 0, 3, 46, 18)
  paint.oval(pen, brass, 0, 3, 44, 16)
  paint.oval(pen, scarlet, 0, -1, 40, 13)
  outlined_line(pen, "#c98f4a", timber_width, timber_edge, "M-14-108L104-192")
  line(pen, "#c98f4a", 17, "M100-189l12-9")
  line(pen, cream, 2, "M6-131l9 12m-4-15l9 12m-4-15l9 12")
}
