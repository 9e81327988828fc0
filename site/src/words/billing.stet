// The cat's billing. Every nap is announced, in words that suit where she takes it.
import ../rules/hoops { Hoop }
import ../rules/show { Show }
import ../rules/sun

pub data Bill { number: Int, headline: Text, puff: Text, is_upstage: Bool }

// The high hoops all hang behind this depth.
const upstage_z = 130.0

const in_the_sun = [
  ("The Great Bask", "She absorbs an entire star, unassisted"),
  ("The Living Furnace", "Patrons in the front row may be toasted"),
  ("Solar Slumber", "As slept before the crowned heads of Europe"),
  ("The Golden Loaf", "Baked fresh before your very eyes"),
  ("Her Radiance", "Eleven pounds of incandescent repose"),
  ("The Molten Marvel", "Is she a solid? Is she a liquid? Science is baffled"),
  ("Sultana of Sun", "Positively her first nap in several seconds"),
]

const in_the_shade = [
  ("The Sudden Flop", "Without warning! Without reason! Without a net!"),
  ("Forty Winks", "Count them, ladies and gentlemen. Forty!"),
  ("The Immovable", "Strong men have tried to step around her"),
  ("Doze of Destiny", "On the cold, bare tiles, for your amazement"),
  ("A Daring Pause", "Performed with all four of them"),
]

const under_a_cloud = [
  ("The Great Eclipse", "She has sent the sun out of the room"),
  ("Cloud Nine", "One for each of her lives"),
  ("The Silver Lining", "Sleeps on, in the very teeth of the weather"),
  ("Overcast Opus", "The sun is indisposed. The cat will go on"),
]

const too_cool = [
  ("The Tepid Terror", "All of the grandeur, with none of the heat"),
  ("A Cold Open", "The artiste is saving her warmth for a better house"),
]

table turn_under(hoop: Hoop) -> (Str, Str) {
  :chair      => ("The Bentwood Bound", "Eighty acrobats! One spoon! No supervision!")
  :kettle     => ("The Kettle Caper", "She brings the very air to a boil")
  :saucepan   => ("The Copper Comet", "A meteoric ascent, conducted lying down")
  :colander   => ("Colander of Doom", "The highest feat ever attempted while unconscious")
  :skillet    => ("The Flying Skillet", "Out of the fur, and into the frying pan")
  :teacup     => ("Teacup Tempest", "And not one saucer so much as rattled")
  :high_chair => ("The High Chair", "No infant has dared what this dust will do")
}

pub fn for_nap(show: Show) -> Bill {
  // A nap under an unfilled hoop is billed as too cool just when it's below the ticket's figure.
  claim if hoops.above(show.cat.at) is some(hoop) and not show.troupe.act(hoop).is_full() {
    (result.headline == "The Tepid Terror" or result.headline == "A Cold Open")
      == (show.cat.heat < 12 * hoops.figure(hoop))
  }

  // A bill is a cloudy one just when she's off the rings and under a cloud.
  claim under_a_cloud.any(cloudy => cloudy.0 == result.headline)
    == (hoops.above(show.cat.at) is none and sun.is_under_cloud(show.day, show.time))

  (headline, puff) = wording(show)
  Bill { number: show.cat.naps, headline, puff, is_upstage: show.cat.at.z < upstage_z }
}

fn wording(show: Show) -> (Str, Str) {
  earlier_naps = show.cat.naps - 1
  if show.is_cat_in_sun() { return in_the_sun[earlier_naps % in_the_sun.size] }
  hoop = hoops.above(show.cat.at) else {
    if show.is_clouded() { return under_a_cloud[earlier_naps % under_a_cloud.size] }
    return in_the_shade[earlier_naps % in_the_shade.size]
  }

  if show.troupe.act(hoop).is_full() { return ("Encore!", "She rests upon her laurels") }
  if hoop.is_warm_enough(show.cat.heat) {
    turn_under(hoop)
  } else {
    too_cool[earlier_naps % too_cool.size]
  }
}
