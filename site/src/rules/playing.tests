// Ways to play a show, which several files' tests share.
import ./cat { full_heat }
import ./hoops { Hoop }
import ./room { Spot }
import ./show { Show }
import ./sun
import ./understudy { Understudy }

pub fn pass_ticks(edit show: Show, ticks: Int) {
  for _ in 0..ticks { show.advance() }
}

pub fn pass_seconds(edit show: Show, seconds: Int) { pass_ticks(edit show, seconds * 60) }

// Plays on until the tick on which the clock first shows this.
pub fn pass_until(edit show: Show, clock: Str) {
  while sun.clock_text(show.time) != clock {
    expect show.outcome() is none
    show.advance()
  }
}

pub fn pass_until_nap(edit show: Show) {
  while show.cat.posture() != :napping { show.advance() }
}

pub fn pass_until_over(edit show: Show) {
  while show.outcome() is none { show.advance() }
}

// Sends her strolling there, and plays on until her nap begins.
pub fn nap_at(edit show: Show, spot: Spot) {
  show.send_cat(spot, :stroll)
  pass_until_nap(edit show)
}

// The understudy plays the rest of the day.
pub fn play_out(edit show: Show) {
  var understudy = Understudy.basking
  while show.outcome() is none {
    understudy.direct(edit show)
    show.advance()
  }
}

// Goes back and forth between the sun and each hoop in turn, until that hoop is full. The player
// looks up once in every `glance` ticks.
pub fn take_hoops(edit show: Show, order: [Hoop], glance: Int = 1) {
  for hoop in order {
    while is_wanting(show, hoop) {
      show.send_cat(sun.center(show.time), :stroll)
      while is_wanting(show, hoop) and show.cat.heat < full_heat {
        pass_unless_over(edit show, glance)
      }

      show.send_cat(hoop.ring_middle(), :stroll)
      while is_wanting(show, hoop) and hoop.is_in_reach_of(show.cat) {
        pass_unless_over(edit show, glance)
      }
    }
  }
}

fn pass_unless_over(edit show: Show, ticks: Int) {
  for _ in 0..ticks {
    if show.outcome() is none { show.advance() }
  }
}

fn is_wanting(show: Show, hoop: Hoop) -> Bool {
  show.outcome() is none and not show.troupe.act(hoop).is_full()
}

// A way to win the Gala, which is too much for the understudy. Each cue has its second, and the
// hoop to stroll to, or none for the sun. The ones at 74 and 76 seconds fetch dust from the right
// wall.
pub const gala_cues: List<(Int, Hoop?)> = [
  (9, none), (10, :colander), (17, :saucepan), (19, none), (24, :saucepan), (32, none),
  (37, :kettle), (43, none), (50, :chair), (57, none), (64, :skillet), (74, :teacup),
  (76, :high_chair), (80, none), (92, none), (93, :teacup), (101, none), (109, :high_chair),
]

pub fn play_gala() -> Show {
  var show = Show(:grand_gala)
  for (second, hoop) in gala_cues {
    pass_ticks(edit show, second * 60 - show.ticks)
    show.send_cat(hoop?.ring_middle() else sun.center(show.time), :stroll)
  }

  pass_until_over(edit show)
  show
}
