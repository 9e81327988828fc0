// How a nap under a hoop is going. The ringmaster puts this into words, and a ticket lights by it.
import ./hoops { Hoop }
import ./show { Show }
import ./sun

// With fewer motes than this around her, a nap under a hoop is hardly worth taking.
const thin_troupe = 12

// Her mark is the disc within this of a ring's middle. From farther out, her column may carry
// every mote past the hoop.
const mark_leeway = 25.0

pub type Verdict = hoop_full | too_cool | too_few_motes | off_her_mark | cheered

// The hoop that she's napping or settling under, while the show is on.
pub fn hoop_being_tried(show: Show) -> Hoop? {
  is_resting = show.cat.posture() is :settling | :napping
  if is_resting and show.outcome() is none { hoops.above(show.cat.at) } else { none }
}

pub fn on_nap_under(hoop: Hoop, show: Show) -> Verdict {
  if show.troupe.act(hoop).is_full() { return :hoop_full }
  if not hoop.is_in_reach_of(show.cat) { return :too_cool }
  if show.troupe.loose.count(mote => mote.is_stirred_by(show.cat)) < thin_troupe {
    return :too_few_motes
  }

  // A nap that's seating motes is cheered, however it began and wherever on the ring she lies.
  a_second_ago = show.ticks - sun.ticks_per_second
  if show.troupe.act(hoop).arrivals.any(tick => tick > a_second_ago) { return :cheered }

  heat = if show.cat.posture() == :settling { show.cat.heat } else { show.cat.heat_at_nap }
  if not hoop.is_warm_enough(heat) { return :too_cool }
  if show.cat.at.distance_to(hoop.ring_middle()) <= mark_leeway { :cheered } else { :off_her_mark }
}

pub fn is_cheered(hoop: Hoop, show: Show) -> Bool {
  hoop_being_tried(show) == hoop and on_nap_under(hoop, show) == :cheered
}
