// The ringmaster's commentary, which teaches the game by saying what to do next.
import ../rules/cat { full_heat }
import ../rules/hoops { Hoop }
import ../rules/show { Show }
import ../rules/sun
import ../rules/verdict { Verdict }

// What the claims mean by a good nap: she lay down with the ticket's figure.
spec fn had_figure(hoop: Hoop, show: Show) -> Bool {
  heat = if show.cat.posture() == :napping { show.cat.heat_at_nap } else { show.cat.heat }
  heat >= 12 * hoops.figure(hoop)
}

spec fn seated_within_a_second(hoop: Hoop, show: Show) -> Bool {
  any arrival in show.troupe.act(hoop).arrivals { show.ticks - arrival < 60 }
}

spec fn is_near_middle(hoop: Hoop, show: Show) -> Bool {
  (across, forward) = (show.cat.at.x - hoop.x, show.cat.at.z - hoop.z)
  (across * across + forward * forward).sqrt() <= 25.0
}

pub fn remark(show: Show) -> Text {
  // He raises no false hopes.
  claim every hoop: Hoop {
    if result == "Up they go, through the {hoop.title} hoop!" {
      (had_figure(hoop, show) and is_near_middle(hoop, show)) or seated_within_a_second(hoop, show)
    }
  }

  // He never calls off a good nap while her column still reaches.
  claim every hoop: Hoop {
    if result == "Too cool to reach the {hoop.title}. Go and bask." {
      not (had_figure(hoop, show) or seated_within_a_second(hoop, show))
        or not hoop.is_in_reach_of(show.cat)
    }
  }

  // He sends her to a ring's middle only when she isn't there, and is warm enough for it to help.
  claim if result == "Off her mark! Try the middle of the ring." {
    hoops.above(show.cat.at) is some(hoop)
      and not is_near_middle(hoop, show)
      and had_figure(hoop, show)
      and not seated_within_a_second(hoop, show)
  }

  match show.outcome() {
    some(:triumph) => return "Seven chandeliers! The kitchen is on its feet."
    some(:nightfall) => return "The sun has left the building."
    none => {}
  }

  if verdict.hoop_being_tried(show) is some(hoop) {
    return wording(verdict.on_nap_under(hoop, show), hoop)
  }

  match show.cat.posture() {
    :running => "A stampede! The troupe scatters."
    :strolling => "She strolls, and the troupe trails after her."
    :settling | :napping => at_rest(show)
  }
}

fn wording(given: Verdict, hoop: Hoop) -> Text {
  match given {
    :hoop_full => "Bravo! The {hoop.title} is full. Back to the sun!"
    :too_cool => "Too cool to reach the {hoop.title}. Go and bask."
    :too_few_motes => "Hardly an acrobat here! Stroll through some dust."
    :off_her_mark => "Off her mark! Try the middle of the ring."
    :cheered => "Up they go, through the {hoop.title} hoop!"
  }
}

fn at_rest(show: Show) -> Text {
  if show.is_clouded() {
    return "A cloud! The sun is back at {sun.clock_text(sun.cloud_ends(show.day, show.time))}."
  }

  if not show.is_cat_in_sun() { return "No warmth to be had here. Try a ring, or the sun." }
  if show.cat.heat < full_heat { return "She basks. Her fur warms, and the dust rises…" }
  "Piping hot! Send her to a numbered ring."
}
