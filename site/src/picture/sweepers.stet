// The mice, in their livery. Each is drawn facing right, with the origin where its broom meets the
// floor. They trot on from the wings, sweep, take a bow at the far wall and scamper off.
import browser
import math { pi, tau }
import ../rules/air
import ../rules/mice { crossing_ticks }
import ../rules/room { Spot }
import ../rules/show { Show }
import ./curtains
import ./lens
import ./paint {
  Pen, blend, brass, cream, disc, gold, ink, line, outlined, outlined_line, oval, scarlet,
}

const rank_size = 5
const lane_depth = room.depth / F64(rank_size)

// They're out of sight behind the curtains when they're this far from the middle of the room.
const offstage = 960.0

// This is in lengths a tick, and is their pace whenever they aren't sweeping.
const scamper = 9.0
const bow_ticks = 40

// A mouse stands this far behind the head of its broom.
const broom_reach = 53.0

// No part of it is farther from there than this, not even its tail as it bows.
const mouse_reach = 120.75

const edge = 3.0
const livery = "#2f6fb5"
const pink = "#e8807a"

// `raised` goes from 0 with the brooms on the floor to 1 with them held high, and so does `bow`.
pub data Rank { x: F64, raised: F64, bow: F64 }

pub fn rank_in(show: Show) -> Rank? {
  if not show.day.has_mice { return none }

  // The clock stops when the show ends. From then on they only leave, from wherever they were.
  rank = try on_duty(mice.ticks_into_crossing(show.time))
  overtime = F64(show.ticks - show.time)
  hurry = min(overtime / 8.0, 1.0)
  x = rank.x + scamper * overtime
  if x >= offstage { return none }
  Rank { x, raised: max(rank.raised, hurry), bow: rank.bow * (1.0 - hurry) }
}

fn on_duty(ticks: Int) -> Rank? {
  swept = ticks.clamp(0, crossing_ticks)
  bowed = (ticks - crossing_ticks).clamp(0, bow_ticks)
  x = mice.brooms_at(swept) + scamper * F64(ticks - swept - bowed)
  if x.abs() >= offstage { return none }
  raised = min(F64((ticks - swept).abs()) / 8.0, 1.0)
  Rank { x, raised, bow: (pi * F64(bowed) / F64(bow_ticks)).sin() }
}

fn place_in(rank: Rank, lane: Int) -> Spot { Spot { x: rank.x, z: (F64(lane) + 0.5) * lane_depth } }

// Draws those whose lanes are between two depths, so that the cat and the chairs can go among them.
pub fn draw(pen: Pen, show: Show, from_z: F64, to_z: F64) {
  rank = rank_in(show) else return
  paint.apart(pen, () => {
    // The one in front looks farthest from the middle, so it's the first to come to a curtain.
    curtains.clip_if_near(pen, lens.on_floor(place_in(rank, rank_size - 1)), mouse_reach)
    for lane in 0..rank_size {
      at = place_in(rank, lane)
      if from_z <= at.z < to_z {
        paint.at(pen, lens.on_floor(at), () => mouse(pen, pose_of(rank, lane, at, show)))
      }
    }
  })
}

data Pose {
  lane: Int,
  // Where it is in its stride, in radians.
  gait: F64,
  raised: F64,
  bow: F64,
  // How far it is through a somersault over the cat, from 0 to 1, and how high that takes it.
  vault: F64,
  height: F64,
}

// A mouse lifts its broom where her air has the dust, and vaults over her rather than wake her.
fn pose_of(rank: Rank, lane: Int, at: Spot, show: Show) -> Pose {
  in_her_air = ((air.reach(show.cat) - at.distance_to(show.cat.at)) / 24.0).clamp(0.0, 1.0)
  in_her_lane = ((64.0 - (at.z - show.cat.at.z).abs()) / 12.0).clamp(0.0, 1.0)
  vault = ((at.x - broom_reach - show.cat.at.x) / 300.0 + 0.5).clamp(0.0, 1.0)
  height = 150.0 * (pi * vault).sin() * in_her_lane
  Pose {
    lane,
    // The last is forever out of step.
    gait: show.seconds() * 15.0 + if lane == rank_size - 1 { pi } else { 0.0 },
    raised: max(max(rank.raised, in_her_air), min(height / 20.0, 1.0)),
    bow: rank.bow,
    vault: if in_her_lane == 1.0 { vault } else { 0.0 },
    height,
  }
}

fn mouse(pen: Pen, pose: Pose) {
  pen.translate(-broom_reach - 22.0 * pose.bow, 0)
  oval(pen, "rgb(30 4 8 / 0.45)", 2, 1, 19, 5)
  step = pose.gait.sin() * (1.0 - pose.bow)
  pen.translate(0, -pose.height - 2.5 * step.abs() - 28.0)
  pen.rotate(tau * (0.5 - 0.5 * (pi * pose.vault).cos()))
  pen.translate(0, 28)

  line(pen, pink, 2.5, "M-9-13C-30-6-36-18-30 {-28.0 + 3.0 * step}s-2-12-7-9")
  for stride in [-7.0 * step, 7.0 * step] {
    outlined_line(pen, cream, 4, edge, "M0-13L{stride}-3")
    oval(pen, pink, stride + 3.0, -2, 5.5, 2.5)
  }

  paint.apart(pen, () => broom(pen, pose))
  paint.apart(pen, () => {
    pen.translate(0, -14)
    pen.rotate(blend(0.16, -0.06, pose.raised) + 0.85 * pose.bow)
    coat(pen)
    pen.translate(3, -29)
    head(pen, pose)
  })
}

fn coat(pen: Pen) {
  outlined(pen, livery, edge, "M-6-23C-13-14-11-2-18 7L-3 2H9C14-4 12-18 7-23z")
  line(pen, gold, 2, "M-16 6L-3 1H8M-6-21h6")
  for button in [-16.0, -10.5, -5.0] { disc(pen, gold, 7.5, button, 1.7) }
}

fn head(pen: Pen, pose: Pose) {
  fur = ["#cfc4c0", "#f4ead8", "#c29a70"][pose.lane % 3]
  outlined(pen, fur, edge, "M-9-2C-8-12 6-11 21 1C10 10-9 10-9-2z")
  for (color, radius) in [(ink, 9.5), (fur, 8.0), (pink, 5.0)] { disc(pen, color, -9, -8, radius) }

  disc(pen, pink, 21, 1, 2.6)
  disc(pen, ink, 8, -2, 1.9)
  line(pen, cream, 0.8, "M15 3l-3 8m4-8l4 8")

  // Each doffs its pillbox as it bows, and the sergeant's has a plume.
  pen.translate(3.0 + 8.0 * pose.bow, -8.0 - 9.0 * pose.bow)
  pen.rotate(0.2)
  if pose.lane == 0 {
    outlined(pen, cream, edge, "M0-8C-9-14-6-26 4-27C2-20 6-14 0-8z")
  }

  outlined(pen, scarlet, edge, "M-5 0v-9h11v9z")
  line(pen, gold, 2, "M-4.5-2h10")
}

// On the floor it gives a little shove with each step.
fn broom(pen: Pen, pose: Pose) {
  pen.translate(15.0 + 2.0 * pose.gait.cos(), -25)
  pen.rotate(blend(0.5, -1.35, pose.raised) + 0.06 * pose.gait.sin())
  outlined_line(pen, "#c98f4a", 2.5, edge, "M-16 0H28")
  outlined(pen, gold, edge, "M26-4L41-15Q47 0 46 16L26 4z")
  line(pen, brass, 1, "M30-3l11-6M30 0h14M30 3l13 8")
  line(pen, scarlet, 3, "M27-4v8")
  disc(pen, pink, 0, 0, 3.2)
}
