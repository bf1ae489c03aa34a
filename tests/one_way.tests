// Worked cases for one-way messages.
import clock_drift { Estimator, Options, OutOfRange, RateRange, max_timestamp }
import ../support/shorthand {
  exact, exchange, one_epoch, one_way, poll, polled_twice, rate, span, tenth,
}

test "a quick message narrows every answer, and a slow or repeated one changes none" {
  var estimator = polled_twice()
  expect estimator.to_local(510) == span(500, 520) and estimator.to_local(2010) == span(1980, 2040)
  for message in [one_way(510, 504), one_way(760, 900), one_way(510, 504)] {
    expect estimator.add_one_way(message) == :same_epoch
    expect estimator.to_local(510) == span(500, 504) and estimator.offset_at(510) == span(-10, -6)
    expect estimator.to_local(2010) == span(1992, 2016)
    expect estimator.drift_ppb() == span(-8_000_000, 8_000_000)

    // A line's rates needn't be in their lowest terms.
    rates = estimator.rates()
    expect rates.low.local * 125 == 124 * rates.low.remote
    expect rates.high is some(high) and high.local * 125 == 126 * high.remote
  }
}

test "a message can arrive as it's sent" {
  var estimator = polled_twice()
  expect estimator.add_one_way(one_way(510, 500)) == :same_epoch
  expect estimator.to_local(2010) == span(2000, 2000)
}

test "a message that comes too soon begins an epoch, and counts in it" {
  var estimator = polled_twice()
  expect estimator.add_one_way(one_way(510, 499)) == :new_epoch
  expect estimator.epoch == 1 and estimator.to_local(510) is none
  expect estimator.add(exchange(1490, 1510, 1510, 1510)) == :same_epoch
  expect estimator.add(exchange(2490, 2510, 2510, 2510)) == :same_epoch
  expect estimator.epoch == 1 and estimator.to_local(510) == span(470, 499)
}

test "messages alone give no interval, but count once there's an exchange" {
  var estimator = Estimator.new(Options { ..exact, max_drift_ppm: 100 })
  expect estimator.add_one_way(one_way(0, 5)) == :same_epoch
  expect estimator.add_one_way(one_way(1_000_000, 1_000_003)) == :same_epoch
  expect estimator.epoch == 0 and estimator.to_local(500_000) is none
  expect estimator.add(exchange(1_999_990, 2_000_000, 2_000_000, 2_000_400)) == :same_epoch
  expect estimator.to_local(2_000_000) == span(1_999_990, 2_000_103)
  expect estimator.drift_ppb() == span(-7500, 100_000)
}

test "the order of messages and exchanges doesn't matter" {
  var order = [0, 1, 2], estimator = Estimator.new()
  order.swap(0, each(0..3))
  order.swap(1, each(1..3))
  for next in order {
    outcome = match next {
      0 => estimator.add(exchange(5000, 10, 12, 5020))
      1 => estimator.add(exchange(6001, 1008, 1010, 6015))
      else => estimator.add_one_way(one_way(600, 5597))
    }

    expect outcome == :same_epoch
  }

  expect estimator.to_local(500) == span(5490, 5501)
  expect estimator.drift_ppb() == span(-14_669_927, 15_280_136)
}

test "a message limits a path that wanders" {
  var estimator = one_epoch(tenth, [poll(0), poll(1000)])
  expect estimator.add_one_way(one_way(2000, 1950)) == :same_epoch
  expect estimator.to_local(1500) == span(1454, 1496)
  expect estimator.to_local(3000) == span(2818, 2995)
  expect estimator.rates() == RateRange { low: rate(10, 11), high: rate(209, 200) }
}

test "a message that needs more than the wander limit is a jump" {
  var estimator = one_epoch(tenth, [poll(0), poll(1000)])
  (local, epoch) = each((1910, 0), (1909, 1))
  expect (estimator.add_one_way(one_way(2000, local)) == :new_epoch) == (epoch == 1)
  expect estimator.epoch == epoch
}

test "a restarted peer's message only looks late, and the next exchange shows the jump" {
  var estimator = polled_twice()
  expect estimator.add_one_way(one_way(5, 2000)) == :same_epoch
  expect estimator.to_local(2010) == span(1980, 2040)
  expect estimator.add(exchange(2100, 110, 110, 2120)) == :new_epoch
}

test "a timestamp that's out of range is refused, the remote one first" {
  options = each(exact, tenth)
  var estimator = polled_twice(options)
  far = max_timestamp
  for (remote, local, at_fault) in [
    (far + 1, 0, far + 1),
    (0, -far - 1, -far - 1),
    (far + 1, -far - 1, far + 1),
  ] {
    expect estimator.add_one_way(one_way(remote, local)) fails OutOfRange { timestamp }
      and timestamp == at_fault

    expect estimator == polled_twice(options)
  }

  expect estimator.add_one_way(one_way(-far, far)) == :same_epoch
  expect estimator.add_one_way(one_way(far, -far)) == :new_epoch
}

test "an old message is ignored if it fits, and is a jump if it doesn't" {
  // The times before 3000 are old.
  before = one_epoch(Options { ..tenth, history: 2 }, List.filled_by(5, i => poll(1000 * i)))
  var estimator = copy before
  expect estimator.add_one_way(one_way(2999, 2999)) == :same_epoch
  expect estimator == before
  expect estimator.add_one_way(one_way(2000, 1000)) == :new_epoch
  expect estimator.point_count() == 1
}

test "messages make no time old" {
  var estimator = one_epoch(Options { ..tenth, history: 2 }, [poll(0)])
  for time in 1000..1100 {
    expect estimator.add_one_way(one_way(time, time)) == :same_epoch
  }

  expect estimator.add(poll(500)) == :same_epoch and estimator.to_local(500) == span(500, 500)
}

test "the message that begins an epoch still counts once it's old" {
  var estimator = one_epoch(Options { ..tenth, history: 2 }, [poll(0), poll(1000)])
  expect estimator.add_one_way(one_way(2000, 1500)) == :new_epoch and estimator.epoch == 1
  expect estimator.add_one_way(one_way(2500, 2005)) == :same_epoch
  expect estimator.to_local(2500) is none
  expect estimator.add(exchange(2490, 3000, 3000, 2510)) == :same_epoch
  expect estimator.add(exchange(3490, 4000, 4000, 3510)) == :same_epoch
  expect estimator.to_local(3500) == span(2966, 3034)
  expect estimator.to_local(5000) == span(4394, 4632)
  expect estimator.drift_ppb() == span(-95_454_546, 122_000_000)
}

test "a message limits the drift long after only polls have followed it" {
  var estimator = one_epoch(Options { ..tenth, history: 2 }, [poll(0)])
  expect estimator.add_one_way(one_way(500, 480)) == :same_epoch
  expect estimator.add(exchange(980, 1000, 1000, 1020)) == :same_epoch
  expect estimator.add(exchange(1980, 2000, 2000, 2020)) == :same_epoch
  expect estimator.to_local(1500) == span(1456, 1536)
  expect estimator.drift_ppb() == span(-90_909_091, 56_000_000)

  for time in [3000, 4000, 5000] { expect estimator.add(poll(time)) == :same_epoch }
  expect estimator.to_local(4500) == span(4476, 4524)
  expect estimator.to_local(6000) == span(5916, 6056)
  expect estimator.drift_ppb() == span(-83_636_364, 56_000_000)
}

test "messages may come newest first, on both sides of 0" {
  var estimator = one_epoch(tenth, [exchange(-200_100, -200_000, -200_000, -199_900)])
  for i in reverse -100..=100 {
    expect estimator.add_one_way(one_way(1000 * i, 1000 * i + i * i)) == :same_epoch
  }

  expect estimator.add(exchange(199_900, 200_000, 200_000, 215_000)) == :same_epoch
  expect estimator.to_local(-50_500) == span(-59_411, -48_094)
  expect estimator.to_local(500) == span(-9125, 525)
  expect estimator.to_local(50_500) == span(41_374, 53_051)
  expect estimator.drift_ppb() == span(-91_363_637, 100_550_000)
}

test "messages suit clocks with different units" {
  var estimator = one_epoch(Options { max_wander_ppb: 2000 }, [
    exchange(1_000_000_000, 32_771, 32_772, 1_000_250_000),
    exchange(61_000_000_000, 1_998_851, 1_998_852, 61_000_250_000),
  ])

  expect estimator.add_one_way(one_way(1_000_000, 30_517_500_000)) == :same_epoch
  expect estimator.to_local(1_000_000) == span(30_517_426_062, 30_517_530_519)
  expect estimator.to_local(2_031_616) == span(61_999_874_488, 62_000_062_231)
  expect estimator.add_one_way(one_way(1_000_000, 30_517_000_000)) == :new_epoch
  expect estimator.epoch == 1
}
