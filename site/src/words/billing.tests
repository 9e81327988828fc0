import ../rules/room { Spot }
import ./alphabet

test "every headline can be set in type, in words narrow enough for a phone" {
  for (headline, _) in Hoop.all.map(hoop => turn_under(hoop))
      + in_the_sun
      + in_the_shade
      + too_cool {
    for word in headline.words() { expect alphabet.set(word) is some(set) and set.width < 100.0 }
  }
}

fn headline_at(edit show: Show, spot: Spot) -> Text {
  show.send_cat(spot, :stroll)
  while show.cat.posture() != :napping { show.advance() }

  for_nap(show).headline
}

test "the billing suits the nap" {
  var show = Show()
  expect headline_at(edit show, Hoop.chair.mark()) == "The Tepid Terror"
  expect headline_at(edit show, Spot { x: -360.0, z: 270.0 }) == "The Living Furnace"
  for _ in 0..420 { show.advance() }

  expect headline_at(edit show, Hoop.chair.mark()) == "The Bentwood Bound"
  for _ in 0..420 { show.advance() }

  expect headline_at(edit show, Spot { x: 0.0, z: 500.0 }) == "Doze of Destiny"
  expect headline_at(edit show, Hoop.chair.mark()) == "Encore!"
}

test "a bill comes from the same side, wherever on a ring she lies" {
  for hoop in Hoop.all { expect (hoop.z - upstage_z).abs() > hoops.mark_radius }
}
