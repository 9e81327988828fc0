// The understudy plays the game with no more than a player has: it sends the cat strolling. It
// rehearses behind the opening poster, and it's the evidence that every hoop can be filled in time.
import ./air
import ./cat { full_heat }
import ./hoops { Hoop }
import ./room { Spot }
import ./show { Show }
import ./sun

// It looks up once a second, so nothing that it does calls for quick fingers.
const reaction_ticks = sun.ticks_per_second

const sweep_radius = 170.0

// A detour has to gain one mote for each of these lengths.
const detour_per_mote = 9.0

pub type Understudy = basking | sweeping(Hoop) | performing(Hoop)

pub fn Understudy.direct(edit self, edit show: Show) {
  if show.ticks % reaction_ticks != 0 or show.cat.errand is not none { return }

  match copy self {
    :basking if show.cat.heat == full_heat => @set_out(edit show)
    :basking => if not show.is_cat_in_sun() { @go_basking(edit show) }
    :sweeping(hoop) => @go_perform(edit show, hoop)
    :performing(hoop) => {
      is_spent = air.column_height(show.cat.heat) < hoop.height
      if is_spent or show.troupe.act(hoop).is_full() { @go_basking(edit show) }
    }
  }
}

fn Understudy.go_basking(edit self, edit show: Show) {
  show.send_cat(sun.center(show.time), :stroll)
  self = :basking
}

fn Understudy.go_perform(edit self, edit show: Show, hoop: Hoop) {
  show.send_cat(hoop.mark(), :stroll)
  self = :performing(hoop)
}

// Makes for the nearest hoop that has seats left, by way of some dust if that's worth the walk.
fn Understudy.set_out(edit self, edit show: Show) {
  open = Hoop.all.filter(hoop => not show.troupe.act(hoop).is_full())
  nearest = open.min_by(hoop => hoop.mark().distance_to(show.cat.at)) else return
  stop = best_detour(show, nearest.mark()) else return @go_perform(edit show, nearest)
  show.send_cat(stop, :stroll)
  self = :sweeping(nearest)
}

fn best_detour(show: Show, goal: Spot) -> Spot? {
  start = show.cat.at
  strays = show.troupe.loose
    .map(mote => mote.at.below())
    .filter(spot => min(spot.distance_to(start), spot.distance_to(goal)) > sweep_radius)
  best = try strays.max_by(stop => worth(stop, strays, start, goal))
  if worth(best, strays, start, goal) > 0.0 { best } else { none }
}

fn worth(stop: Spot, strays: [Spot], start: Spot, goal: Spot) -> F64 {
  gathered = strays.count(stray => stray.distance_to(stop) < sweep_radius)
  detour = start.distance_to(stop) + stop.distance_to(goal) - start.distance_to(goal)
  F64(gathered) - detour / detour_per_mote
}
