// The next morning's reviews.
import ../rules/cat { Errand }
import ../rules/show { Show }
import ../rules/sun

pub data Notice { headline: Text, summary: Text, review: Text }

table write_up(hoops_filled: Int) -> (Str, Str) {
  0     => ("Good Night", "“A cat slept. We have no notes.” — The Pantry Post")
  1..=3 => ("A Fine Start", "“Flashes of genius, between naps.” — The Daily Crumb")
  4..=6 => ("Bravo!", "“We gasped. We wept. We sneezed.” — The Skirting Board Gazette")
  else  => ("A Triumph!", "“The greatest show on hearth.” — The Mousehole Times")
}

const gala_write_up = ("Immortal!", "“We laid down our brooms and wept.” — The Daily Squeak")

pub fn for_show(show: Show) -> Notice {
  filled = show.troupe.hoops_filled()
  is_season_won = show.day == :grand_gala and show.outcome() == :triumph
  (headline, review) = if is_season_won { gala_write_up } else { write_up(filled) }
  feat = if show.outcome() == :triumph {
    "All 7 hoops filled by {sun.clock_text(show.time)}"
  } else {
    "{filled} of 7 hoops filled by sunset"
  }

  Notice { headline, summary: "{feat}, in {show.naps.with_noun("nap", "naps")}.", review }
}

// The show a tick after the cat is given an errand, is stopped, or is left alone. Only the claim
// below uses this.
fn a_tick_later(show: Show, errand: Errand?, is_halted: Bool) -> Show {
  var later = copy show
  if errand is some(given) { later.send_cat(given.to, given.pace) }
  if is_halted { later.halt_cat() }
  later.advance()
  later
}

// Once a show is over, not a word of its notice changes, whatever the cat does next.
pub proof fn a_notice_is_final(show: Show, errand: Errand?, is_halted: Bool) {
  require show.outcome() is not none
  claim for_show(a_tick_later(show, errand, is_halted)) == for_show(show)
}
