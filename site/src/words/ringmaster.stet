// The ringmaster's commentary, which teaches the game by saying what to do next.
import ../rules/cat { full_heat }
import ../rules/hoops { Hoop }
import ../rules/show { Show }

// With fewer motes than this around her, a nap under a hoop is hardly worth taking.
const thin_troupe = 12

// Whether the claims allow him to cheer: she lay down with the ticket's figure, or the hoop has
// seated someone within the last second. Each percent of her heat is 12.
spec fn may_cheer(hoop: Hoop, show: Show) -> Bool {
  heat = if show.cat.posture() == :napping { show.cat.heat_at_nap } else { show.cat.heat }
  heat >= 12 * hoops.figure(hoop)
    or any arrival in show.troupe.act(hoop).arrivals { show.ticks - arrival < 60 }
}

pub fn remark(show: Show) -> Text {
  // He raises no false hopes.
  claim every hoop: Hoop {
    if result == "Up they go, through the {hoop.title} hoop!" { may_cheer(hoop, show) }
  }

  match show.outcome() {
    some(:triumph) => return "Seven chandeliers! The kitchen is on its feet."
    some(:nightfall) => return "The sun has left the building."
    none => {}
  }

  match show.cat.posture() {
    :running => "A stampede! The troupe scatters."
    :strolling => "She strolls, and the troupe trails after her."
    :settling | :napping => if hoops.above(show.cat.at) is some(hoop) {
      under(hoop, show)
    } else {
      at_rest(show)
    }
  }
}

fn under(hoop: Hoop, show: Show) -> Text {
  if show.troupe.act(hoop).is_full() { return "Bravo! The {hoop.title} is full. Back to the sun!" }
  if not hoop.is_in_reach_of(show.cat) { return "Too cool to reach the {hoop.title}. Go and bask." }
  if show.troupe.loose.count(mote => mote.is_stirred_by(show.cat)) < thin_troupe {
    return "Hardly an acrobat here! Stroll through some dust."
  }

  "Up they go, through the {hoop.title} hoop!"
}

fn at_rest(show: Show) -> Str {
  if not show.is_cat_in_sun() { return "No warmth to be had here. Try a ring, or the sun." }
  if show.cat.heat < full_heat { return "She basks. Her fur warms, and the dust rises…" }
  "Piping hot! Send her to a numbered ring."
}
