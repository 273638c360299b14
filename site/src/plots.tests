import ./taboo { Breadth, Direction, Taboo }
import ./trip { Trip }

test "a cottage with room stands square on its elbow, and close neighbors both shrink" {
  elbows = [0, 200, 1000].map(x => Point { x, y: 0 })
  expect survey(elbows).map(it => (it.middle.x, it.middle.y, it.width))
    == [(0, 0, 200), (200, 0, 200), (1000, 0, 300)]
}

test "under every taboo, each cottage covers its elbow and none hides another" {
  taboo = Taboo { direction: Direction.all[each(0..8)], breadth: Breadth.all[each(0..5)] }
  text = each("THE QUICK BROWN FOX JUMPS OVER A LAZY DOG", `0123456789 .,:;!?'"-+=/()<>&#@`)
  elbows = Trip(text.words().list().map(it => "{it}"), taboo).journey.houses()
  plots = survey(elbows)
  expect plots.size == elbows.size
  for i, plot in plots {
    expect plot.middle.distance_to(elbows[i]) < plot.width / 2
    for other in plots[..i] {
      expect plot.middle.distance_to(other.middle) > max(plot.width, other.width) / 2
    }
  }
}
