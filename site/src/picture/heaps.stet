// The dust that the mice have swept, which is at their brooms or at the right wall. It all lies on
// one line, where hundreds of motes would look like a rod. So they're painted as a row of heaps,
// each as large as its share of them, over the specks that every fallen mote gets.
import browser
import math { tau }
import ../rules/mice
import ../rules/mote { Mote }
import ../rules/room { Spot }
import ../rules/show { Show }
import ./curtains
import ./lens
import ./paint { Pen }

// A heap has the motes between two depths, and leans to one side by a share of its radius. They're
// uneven on purpose, and go from back to front.
const plots = [
  (0.0, 75.0, -0.1),
  (75.0, 165.0, -0.45),
  (165.0, 255.0, -0.3),
  (255.0, 355.0, -0.4),
  (355.0, 445.0, -0.05),
  (445.0, 521.0, 0.1),
]

// This has a radius of 1, and the origin on the floor beneath its middle.
const mound = "M-1 .08C-.8-.1-.62-.14-.48-.3C-.3-.58 .05-.62 .26-.38C.4-.24 .5-.3 .64-.18Q.8-.04 1 .08C.9 .5-.9 .5-1 .08z"

// A heap fades to this at its foot.
const dim_dust = "rgb(172 144 122)"

// Its shadow is the widest part of it, at this many times its radius.
const shadow_spread = 1.3

const wall_x = room.half_width

pub fn draw(pen: Pen, show: Show) {
  if not show.day.has_mice { return }
  draw_row(pen, show.troupe.loose, wall_x)

  // The last stroke of a crossing ends at the wall, whose row is already drawn.
  stroke = mice.stroke(show.day, show.time) else return
  if stroke.to < wall_x { draw_row(pen, show.troupe.loose, stroke.to) }
}

// It's safe to compare exactly, since nothing is rounded on the way. `Mote.advance` gives a swept
// mote the stroke's own `to`, the last stroke's is just the wall's x, and a fallen mote keeps its x
// until it's stirred. All three are claimed. A mote that's only near the line stays a speck.
fn swept_to(x: F64, motes: [Mote]) -> List<Mote> {
  motes.filter(mote => mote.is_fallen() and mote.at.x == x)
}

fn draw_row(pen: Pen, motes: [Mote], x: F64) {
  swept = swept_to(x, motes)
  for index, (from, to, lean) in plots {
    share = swept.filter(mote => from <= mote.at.z < to)
    if share.is_empty() { continue }
    radius = 7.0 * F64(share.size).pow(0.4)
    z = share.sum(mote => mote.at.z) / F64(share.size)

    // It stands a little in front of its motes, so that it rises over them.
    at = lens.on_floor(Spot { x: x + lean * radius, z: z + 0.25 * radius })
    paint.apart(pen, () => {
      curtains.clip_if_near(pen, at, shadow_spread * radius)
      paint.at(pen, at, () => heap(pen, share, radius, index % 2 == 1))
    })
  }
}

fn heap(pen: Pen, motes: [Mote], radius: F64, is_mirrored: Bool) {
  paint.apart(pen, () => {
    pen.scale(radius, 0.42 * radius)
    paint.glow(pen, "16 2 4", 1, 0, 0.5, shadow_spread)
  })

  // Each coat is a little smaller than the last, and lets it show through, which blurs the edge.
  outline = Path2D(mound)
  shading = paint.fade(pen, -0.55, 0.4, ["rgb(224 196 156)", dim_dust])
  for (size, opacity) in [(1.12, 0.18), (1.05, 0.35), (0.98, 0.6), (0.9, 1.0)] {
    paint.apart(pen, () => {
      pen.scale(size * if is_mirrored { -radius } else { radius }, size * radius)
      pen.global_alpha = opacity
      pen.fill_style = shading
      pen.fill(outline)
    })
  }

  pen.fill_style = "#e2bd8a"
  for mote in motes {
    way = Spot.at_angle(mote.flair.phase * tau).times(1.25 * radius * mote.flair.spread.sqrt())
    pen.fill_rect(way.x, 0.45 * way.z, 1.8, 1.8)
  }
}

// The high chair stands in the heaps at the wall. Each mote that it would hide shows as a grain on
// its legs, in an ink that changes nothing paler than itself.
pub fn draw_through_chair(pen: Pen, show: Show) {
  if not show.day.has_mice { return }
  paint.apart(pen, () => {
    pen.global_composite_operation = :lighten
    paint.traced(pen, dim_dust, () => {
      for mote in swept_to(wall_x, show.troupe.loose) {
        at = lens.project(mote.at)
        pen.rect(at.x - 1.0, at.y - 1.0, 2, 2)

        // A stray beside some of them keeps the grains from looking like a scratch.
        flair = mote.flair
        if flair.daring > 0.5 {
          pen.rect(at.x + 30.0 * (flair.phase - 0.5), at.y + 24.0 * (flair.spread - 0.5), 1.6, 1.6)
        }
      }
    })
  })
}
