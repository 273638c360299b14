// Why the houses on show are as many as the nights so far.
part of lodgings

spec fn is_house_from(dusk: Int, shape: Shape) -> Bool {
  every now in 0..scene.forever {
    every sight: Sight {
      count_in(shape, sight, now) == if sight is :house and dusk <= now { 1 } else { 0 }
    }
  }
}

proof fn houses_add_up(houses: [Shape], arrivals: [TimedLeg], now: Int) {
  require 0 <= now < scene.forever and houses.size == arrivals.size
  require every i, house in houses { is_house_from(arrivals[i].night.from, house) }
  claim every sight: Sight {
    count(houses, sight, now)
      == if sight is :house { arrivals.count(it => it.night.from <= now) } else { 0 }
  }

  if houses.size > 0 {
    houses_add_up(houses[..houses.size - 1], arrivals[..houses.size - 1], now)
  }
}
