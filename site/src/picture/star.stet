// The star of the show. She's drawn facing right, with the origin on the floor beneath her.
import browser
import math { pi, tau }
import ../rules/cat { Cat }
import ../rules/sun { Time }
import ./lens { Pixel }
import ./paint {
  Pen, blend, cream, disc, gold, ink, line, outlined, outlined_line, oval, scarlet, shape,
}

const girth = 1.15
const edge = 5.0
const limb_width = 13.0
const body = "M-50 2C-52-34-14-32 8-28C34-30 48-18 48 2C48 32-48 34-50 2z"
const flick_seconds = 0.5
const purr_seconds = 1.0

data Pose {
  fur: Text,
  stripes: Text,
  // From 0 when she's on her feet to 1 when she's lying down.
  repose: F64,
  // Where she is in her stride, in radians, and how far each paw swings.
  gait: F64,
  swing: F64,
  is_running: Bool,
  seconds: F64,
  // How far she's rolled to one side by a purr, from -1 to 1, and her ear is flicked, from 0 to 1.
  wriggle: F64,
  flick: F64,
}

// Her fur shows her heat. It's ashen when she's cold, and marmalade when she's warm.
fn pose_of(cat: Cat, seconds: F64) -> Pose {
  is_running = cat.posture() == :running
  repose = (cat.repose() * pi / 2.0).sin()
  purr = share_of_answer(cat.purred_at, purr_seconds, seconds) else 0.0
  flick = share_of_answer(cat.flicked_at, flick_seconds, seconds) else 0.0
  Pose {
    fur: paint.mix((186, 158, 150), (255, 138, 30), cat.warmth()),
    stripes: paint.mix((128, 104, 108), (204, 74, 16), cat.warmth()),
    repose,
    gait: seconds * (if is_running { 21.0 } else { 10.0 }),
    swing: (if is_running { 27.0 } else { 14.0 }) * (1.0 - repose),
    is_running,
    seconds,
    wriggle: (3.0 * tau * purr).sin() * (pi * purr).sin(),
    flick: (tau * flick).sin().abs(),
  }
}

// How far she is through her answer to a tickle, from 0 to 1, or none if she isn't giving it.
fn share_of_answer(began: Time?, length: F64, seconds: F64) -> F64? {
  share = (seconds - F64(try began) * sun.tick_seconds) / length
  if share < 1.0 { share } else { none }
}

pub fn is_purring(cat: Cat, seconds: F64) -> Bool {
  share_of_answer(cat.purred_at, purr_seconds, seconds) is not none
}

pub fn draw(pen: Pen, cat: Cat, seconds: F64) {
  pose = pose_of(cat, seconds)
  paint.at(pen, lens.on_floor(cat.at), () => {
    paint.shining(pen, () => paint.glow(pen, "255 110 30", 0.4 * cat.warmth(), 0, -30, 130))
    oval(pen, "rgb(30 4 8 / 0.45)", 0, 5, 72, 15)
    pen.scale(girth * facing(cat), girth)
    figure(pen, pose)
  })
}

// Whether a pixel is on her body or her head, as she's drawn lying down. Each is taken as an oval.
pub fn covers(cat: Cat, pixel: Pixel) -> Bool {
  paws = lens.on_floor(cat.at)
  x = (pixel.x - paws.x) / (paws.scale * girth * facing(cat))
  y = (pixel.y - paws.y) / (paws.scale * girth)
  (x / 62.0).hypot((y + 22.0) / 34.0) < 1.0 or ((x - 51.0) / 38.0).hypot((y + 34.0) / 40.0) < 1.0
}

fn facing(cat: Cat) -> F64 {
  if cat.heading.x < 0.0 { -1.0 } else { 1.0 }
}

fn figure(pen: Pen, pose: Pose) {
  clearance = blend(47.0, 20.0, pose.repose) + pose.swing * 0.14 * pose.gait.sin()
  pen.translate(0, -clearance - 4.0 * pose.wriggle.abs())
  pen.rotate(0.13 * pose.wriggle)
  tail(pen, pose)

  // At a stroll her legs move in diagonal pairs, and at a run she bounds.
  far_side = if pose.is_running { 0.7 } else { pi }
  leg(pen, pose, pose.stripes, -24, far_side, clearance)
  leg(pen, pose, pose.stripes, 34, far_side + pi, clearance)
  leg(pen, pose, pose.fur, -32, 0, clearance + 3.0)
  leg(pen, pose, pose.fur, 24, pi, clearance + 3.0)
  paint.apart(pen, () => torso(pen, pose))

  pen.translate(48, blend(if pose.is_running { -12.0 } else { -24.0 }, -7.0, pose.repose))
  pen.rotate(0.2 * pose.repose - 0.35 * pose.wriggle)
  ruff(pen)
  head(pen, pose)
  face(pen, pose)
  top_hat(pen, pose)
}

fn leg(pen: Pen, pose: Pose, color: Str, hip: F64, lag: F64, length: F64) {
  x = hip + pose.swing * (pose.gait + lag).sin() + 38.0 * pose.repose
  y = length - 2.0 - 0.5 * pose.swing * max((pose.gait + lag).cos(), 0.0)
  outlined_line(pen, color, limb_width, edge, "M{hip} 6Q{hip - 4.0} {y * 0.7} {x} {y}")
  oval(pen, cream, x + 1.0, y, 7.5, 6.5)
}

fn tail(pen: Pen, pose: Pose) {
  droop = if pose.is_running { 0.6 } else { pose.repose }
  sway = 9.0 * (pose.seconds * 2.2).sin() + 16.0 * pose.wriggle
  bend = "{blend(-52.0, -98.0, droop)} {blend(-54.0, 30.0, droop)}"
  tip = "{blend(-74.0, -104.0, droop) + sway} {blend(-68.0, 0.0, droop) - sway * droop}"
  path = "M-42-4C-80 {blend(-12.0, 18.0, droop)} {bend} {tip}"
  outlined_line(pen, pose.fur, limb_width, edge, path)
  paint.apart(pen, () => {
    pen.line_cap = :butt
    pen.set_line_dash([6, 10])
    line(pen, pose.stripes, limb_width, path)
  })
}

fn torso(pen: Pen, pose: Pose) {
  breath = 0.04 * (pose.seconds * 2.0).sin()
  pen.scale(1.0 + 0.1 * pose.repose, 1.0 + breath * pose.repose)
  outlined(pen, pose.fur, edge, body)
  line(pen, pose.stripes, 6, "M-35-18q7 6 6 16M-20-26q8 10 5 24M-3-26q7 9 4 21M13-25q5 6 3 14")
}

fn ruff(pen: Pen) {
  for (color, radius) in [(ink, 10.0), (gold, 8.0), (scarlet, 6.5)] {
    for frill in 0..8 {
      angle = tau * (0.1 + F64(frill) * 0.058)
      disc(pen, color, 26.0 * angle.cos() - 2.0, 21.0 * angle.sin() + 1.0, radius)
    }
  }
}

// The ear that she flicks is the one that her hat leaves free.
fn head(pen: Pen, pose: Pose) {
  (x, y) = (16.0 * pose.flick, 14.0 * pose.flick)
  outline = "M-25-4L-26-35L-9-21Q0-23 9-21L{26.0 + x} {y - 35.0}L25-4C34 28-34 28-25-4z"
  outlined(pen, pose.fur, edge, outline)
  shape(pen, "#e8807a", "M-22-28l9 8-8 6zM{22.0 + 0.8 * x} {0.7 * y - 28.0}L13-20l8 6z")
  if pose.flick > 0.4 { line(pen, cream, 2, "M32-39q10 2 15 10M38-45q9 2 14 9") }
}

fn face(pen: Pen, pose: Pose) {
  line(pen, pose.stripes, 2.5, "M-4-18v6M2-19v8M8-18v6")
  oval(pen, cream, 3, 10, 13, 9)
  shape(pen, scarlet, "M-1 4h8l-4 5z")
  line(pen, ink, 1.4, "M-4 12q5 3 7-3q2 6 7 3")
  line(pen, cream, 1, "M-11 8l-24-4m24 8l-23 3M17 8l23-4m-23 8l22 3")
  if pose.repose > 0.8 { return line(pen, ink, 2.2, "M-15-3q6 6 12 0M9-3q6 6 12 0") }
  for x in [-9.0, 14.0] {
    oval(pen, cream, x, -3, 5.5, 5.5)
    oval(pen, ink, x + 1.0, -3, if pose.is_running { 4.4 } else { 2.4 }, 4.8)
  }
}

// It slips over one ear as she dozes off.
fn top_hat(pen: Pen, pose: Pose) {
  pen.rotate(-0.08 - 0.4 * pose.repose)
  outlined(pen, scarlet, edge, "M-15-23v-2h6l-2-22h22l-2 22h6v2z")
  shape(pen, gold, "M-9-26l-.5-6h19l-.5 6z")
}
