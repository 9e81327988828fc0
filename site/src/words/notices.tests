import ../rules/hoops { Hoop }
import ./alphabet

test "every verdict can be set in type" {
  for word in verdict(each(0..=7)).0.words() { expect alphabet.set(word) is not none }
}

test "a nap that's taken after sunset isn't counted" {
  var show = Show()
  while show.time < sun.sunset - 60 { show.advance() }

  show.send_cat(Hoop.teacup.mark(), :stroll)
  while show.cat.posture() != :napping { show.advance() }

  expect for_show(show).summary == "0 of 7 hoops filled by sunset, in 1 nap."
}
