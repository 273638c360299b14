// Why just one of the totals is on show at a time.
part of inscriptions

proof fn past_ones_come_first(times: [Int], now: Int) {
  require every later in 0..times.size {
    every earlier in 0..later { times[earlier] < times[later] }
  }

  claim every i, time in times { (time <= now) == (i < times.count(it => it <= now)) }

  if times.size > 0 { past_ones_come_first(times[..times.size - 1], now) }
}
