import random

type Small = Int where -4 <= it <= 4

test "a time is old once enough requests arrived later, in any order" (arrivals: List<Small>) {
  length = each(1, 2, 5, Int.max_value())
  var history = History.new(length)
  for arrival in arrivals { history.add(arrival) }
  for time in -5..=5 {
    is_old = history.old_before() is some(edge) and time < edge
    expect is_old == (arrivals.count(arrival => arrival > time) >= length)
  }

  expect history.arrivals.size <= length
}

test "a time is only distant once enough messages were sent later, in any order" (seed: u32) {
  var rng = random.new(seed)
  length = 1 + rng.below(3)
  spread = 1 << rng.below(16)
  times = List.filled_by(rng.below(6000), i => i + rng.below(spread))
  var stream = Stream.new(length)
  for time in times { stream.add(time) }
  if stream.distant_before() is some(edge) {
    expect times.count(time => time >= edge) >= 1000 * length
  }
}

test "the distant times keep up with a stream, whatever strays are in it" {
  stray = each(0, 1_000_000)
  var stream = Stream.new(2)
  for time in 0..20_000 {
    stream.add(if time % 500 == 0 { stray } else { time })
  }

  expect stream.distant_before() is some(edge) and 16_900 <= edge <= 18_001
}
