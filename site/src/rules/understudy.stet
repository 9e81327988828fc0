// The understudy plays the game with no more than a player has: it sends the cat strolling. It
// rehearses behind the opening poster, and it's the evidence that every hoop can be filled in time.
import ./air
import ./cat { full_heat }
import ./hoops { Hoop }
import ./room { Spot }
import ./show { Show }
import ./sun

// It looks up once a second, so nothing that it does calls for quick fingers.
const reaction_ticks = sun.ticks_per_second

const sweep_radius = 170.0
const worthwhile_haul = 30

// These are its rules of thumb: how far she strolls for a percent of her heat, and how many percent
// go while the motes climb.
const stroll_per_percent = 25.0
const percent_to_perform = 16

pub type Understudy = basking | sweeping(Hoop) | performing(Hoop)

pub fn Understudy.direct(edit self, edit show: Show) {
  if show.ticks % reaction_ticks != 0 or show.cat.errand is not none { return }

  match copy self {
    :basking if show.cat.heat == full_heat => @set_out(edit show)
    :basking => if not show.is_cat_in_sun() { @go_basking(edit show) }
    :sweeping(hoop) => @go_perform(edit show, hoop)
    :performing(hoop) => {
      is_spent = air.column_height(show.cat.heat) < hoop.height
      if is_spent or show.troupe.act(hoop).is_full() { @go_basking(edit show) }
    }
  }
}

fn Understudy.go_basking(edit self, edit show: Show) {
  show.send_cat(sun.center(show.time), :stroll)
  self = :basking
}

fn Understudy.go_perform(edit self, edit show: Show, hoop: Hoop) {
  show.send_cat(hoop.ring_middle(), :stroll)
  self = :performing(hoop)
}

// Takes the hoops from left to right, as the sun does, but skips any that are too far for now. It
// goes by way of some dust if that's worth the walk.
fn Understudy.set_out(edit self, edit show: Show) {
  unfilled = Hoop.all.filter(hoop => not show.troupe.act(hoop).is_full())
  easiest = unfilled.max_by(hoop => slack(show.cat.at, hoop)) else return
  next = unfilled.first_where(hoop => slack(show.cat.at, hoop) > 0.0) else easiest
  stop = best_detour(show, next) else return @go_perform(edit show, next)
  show.send_cat(stop, :stroll)
  self = :sweeping(next)
}

// How much farther than the hoop a hot cat could stroll, and still have the warmth to perform.
fn slack(start: Spot, hoop: Hoop) -> F64 {
  spare_percent = 100 - hoop.warmth_to_reach() - percent_to_perform
  F64(spare_percent) * stroll_per_percent - start.distance_to(hoop.ring_middle())
}

fn best_detour(show: Show, hoop: Hoop) -> Spot? {
  (start, goal) = (show.cat.at, hoop.ring_middle())
  strays = show.troupe.loose
    .map(mote => mote.at.below())
    .filter(spot => min(spot.distance_to(start), spot.distance_to(goal)) > sweep_radius)
  longest_way = start.distance_to(goal) + slack(start, hoop)
  strays
    .filter(stop => start.distance_to(stop) + stop.distance_to(goal) < longest_way)
    .filter(stop => haul(stop, strays) >= worthwhile_haul)
    .max_by(stop => haul(stop, strays))
}

fn haul(stop: Spot, strays: [Spot]) -> Int {
  strays.count(stray => stray.distance_to(stop) < sweep_radius)
}
