import ./taboo { Breadth, Direction, Taboo }
import ./trip { Trip }

test "a cottage with room stands square on its elbow, and close neighbors both shrink" {
  elbows = [0, 200, 1000].map(x => Point { x, y: 0 })
  expect survey(elbows, 3).map(it => (it.middle.x, it.middle.y, it.width))
    == [(0, 0, 200), (200, 0, 200), (1000, 0, 300)]
}

test "many cottages to a letter are smaller, even if each has room" {
  elbows = List.filled_by(5, i => Point { x: 1000 * i, y: 0 })
  expect survey(elbows, 5).all(it => it.width == 300)
  expect survey(elbows, 1).all(it => it.width == 210)
}

test "under every taboo, each cottage covers its elbow and none hides another" {
  taboo = Taboo { direction: Direction.all[each(0..8)], breadth: Breadth.all[each(0..5)] }
  text = each("THE QUICK BROWN FOX JUMPS OVER A LAZY DOG", `0123456789 .,:;!?'"-+=/()<>&#@`)
  walked = Trip(text.words().list().map(it => "{it}"), taboo)
  elbows = walked.journey.houses()
  plots = survey(elbows, walked.layout.letters.size)
  expect plots.size == elbows.size
  for i, plot in plots {
    expect plot.middle.distance_to(elbows[i]) < plot.width / 2
    for other in plots[..i] {
      expect plot.middle.distance_to(other.middle) > max(plot.width, other.width) / 2
    }
  }
}
