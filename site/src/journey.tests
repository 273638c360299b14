import ./course { Errand }

const origin = Point { x: 0, y: 0 }

test "with nowhere to go, he stays at home" {
  journey = plan(Taboo {}, Course(origin))
  expect journey.legs.is_empty() and journey.nights() == 0
}

test "the taboo holds while the crayon is lifted too" {
  var course = Course(origin)
  middle = Point { x: 300, y: 1000 }
  course.go_to(Point { x: 0, y: 1000 }, Errand {}, middle)
  course.go_to(Point { x: 600, y: 1000 }, Errand {}, middle)
  course.go_to(Point { x: 600, y: 2000 }, Errand { is_drawn: false, letter: 1 }, middle)

  journey = plan(Taboo {}, course)
  expect journey.houses() == [Point { x: -208, y: 500 }, Point { x: 808, y: 1500 }]
  expect journey.nights() == 2
  expect plan(Taboo { direction: :east }, course).nights() == 1
  expect plan(Taboo { direction: :north }, course).nights() == 0
}
