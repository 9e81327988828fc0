test "as she first basks, each ticket lights at its figure" {
  var show = Show(), lightings = List<(Int, Int)>()
  while show.cat.warmth_percent() < 100 {
    dark = Hoop.all.filter(hoop => not is_lit(hoop, show))
    show.advance()
    for hoop in dark {
      if is_lit(hoop, show) { lightings.push((hoop.number(), show.cat.warmth_percent())) }
    }
  }

  expect lightings == [(1, 48), (7, 54), (2, 68), (6, 70), (5, 76), (3, 78), (4, 85)]
}
