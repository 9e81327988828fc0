import ../rules/hoops { Hoop }
import ../rules/playing { nap_at, pass_ticks, pass_until_over, play_gala }
import ./alphabet

test "every write-up can be set in type" {
  for word in write_up(each(0..=7)).0.words() { expect alphabet.set(word) is not none }

  expect alphabet.set(gala_write_up.0) is not none
}

test "a nap that's taken after sunset isn't counted" {
  var show = Show()
  pass_ticks(edit show, sun.sunset - 60)
  nap_at(edit show, Hoop.teacup.ring_middle())
  expect for_show(show).summary == "0 of 7 hoops filled by sunset, in 1 nap."
}

test "winning the Gala gets its own notice, and losing it an ordinary one" {
  set_time_limit(2m)
  won = for_show(play_gala())
  expect won.headline == "Immortal!" and won.review.contains("We laid down our brooms")
  var show = Show(:grand_gala)
  pass_until_over(edit show)
  expect for_show(show).headline == "Good Night"
}
