import ../rules/show { Show }
import ../rules/understudy { Understudy }

test "every seated mote has a place of its own, on the rim and in the chandelier" {
  var show = Show(), understudy = Understudy.basking
  while show.outcome() is none {
    understudy.direct(edit show)
    show.advance()
  }

  tick = show.ticks + 100
  for act in show.troupe.acts {
    for seat in 0..act.seated() {
      expect act.hoop.center().plus(in_chandelier(act, seat, tick)).y > 100.0
      for other in 0..seat {
        expect on_rim(act, seat, tick) != on_rim(act, other, tick)
        expect in_chandelier(act, seat, tick) != in_chandelier(act, other, tick)
      }
    }
  }
}
