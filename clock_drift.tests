import sim
import tasks
import ./support/shorthand { exact, exchange, one_epoch, poll }

// A round trip that takes 5 each way.
fn trip(remote: Int, offset: Int) -> Exchange { poll(remote, offset, out: 5, back: 5) }

fn settled(options: Options = exact) -> Estimator {
  one_epoch(options, [trip(0, 1000), trip(100, 1000)])
}

test "it takes two exchanges to convert a later time" {
  var estimator = Estimator.new(exact)
  expect estimator.to_local(0) is none
  expect estimator.add(trip(0, 1000)) == :same_epoch
  expect estimator.to_local(0) == Interval { low: 995, high: 1005 }
  expect estimator.to_local(200) is none
  expect estimator.add(trip(100, 1000)) == :same_epoch
  expect estimator.to_local(50) == Interval { low: 1045, high: 1055 }
  expect estimator.to_local(200) == Interval { low: 1185, high: 1215 }
}

test "a slow exchange adds nothing" {
  var estimator = settled()
  expect estimator.add(exchange(1000, 50, 50, 1100)) == :same_epoch
  expect estimator == settled()
}

test "a link that's quicker than a tick isn't taken for a jump" {
  var rounded = Estimator.new(), literal = Estimator.new(exact)

  // The local clock is half a tick ahead, and messages take no time.
  for (local, remote) in [(0, 0), (11, 10), (20, 20)] {
    _ = rounded.add(exchange(local, remote, remote, local))
    _ = literal.add(exchange(local, remote, remote, local))
  }

  expect rounded.epoch == 0 and literal.epoch == 1
}

test "after a jump either way, only the new exchanges count" {
  var estimator = settled()
  offset = each(500, 1500)
  expect estimator.add(trip(200, offset)) == :new_epoch
  expect estimator.epoch == 1 and estimator.to_local(250) is none
  expect estimator.add(trip(300, offset)) == :same_epoch
  expect estimator.add(trip(400, offset)) == :same_epoch
  expect estimator.to_local(350) == Interval { low: 345 + offset, high: 355 + offset }
}

test "a request from before a jump doesn't get into the new epoch" {
  var estimator = settled()

  // The local clock is set back by 60, while the remote side holds the request.
  expect estimator.add(exchange(1295, 300, 400, 1405 - 60)) == :new_epoch
  for remote in [500, 600] { expect estimator.add(trip(remote, 940)) == :same_epoch }
  expect estimator.to_local(300) is some(local) and local.low <= 1240 <= local.high
}

test "a clock that runs backward within an exchange has jumped" {
  var estimator = settled()
  backward = each(exchange(1300, 200, 200, 1299), exchange(1100, 201, 200, 1300))
  expect estimator.add(backward) == :new_epoch
  expect estimator.point_count() == 1 and estimator.to_local(200) is none
}

test "readings that go back by less than a tick aren't taken for a jump" {
  // The local clock is 1000 ahead. On one side, the earlier timestamp is exact, and the later one
  // is rounded down to a multiple of 50.
  (options, rounded) = each(
    (Options { ..exact, remote_tick: 50 }, exchange(1205, 210, 200, 1225)),
    (Options { ..exact, local_tick: 50 }, exchange(1205, 210, 220, 1200)),
  )

  var estimator = settled(options)
  expect estimator.add(rounded) == :same_epoch
  expect estimator.offset_at(50) is some(offset) and offset.low <= 1000 <= offset.high
}

test "a reading may go back by its own clock's tick, and no more" {
  var estimator = Estimator.new(Options { local_tick: 3, remote_tick: 7 })
  local_back = each(0, 3, 4)
  remote_back = each(0, 7, 8)
  outcome = estimator.add(exchange(1000, 100, 100 - remote_back, 1000 - local_back))
  expect (outcome == :new_epoch) == (local_back == 4 or remote_back == 8)
}

test "a timestamp that's out of range is refused, and changes nothing" {
  var estimator = settled(), times = [1195, 200, 200, 1205]
  timestamp = each(max_timestamp + 1, -max_timestamp - 1, Int.max_value(), Int.min_value())
  times[each(0..4)] = timestamp
  refused = exchange(times[0], times[1], times[2], times[3])
  expect estimator.add(refused) fails OutOfRange { timestamp: named } and named == timestamp
  expect estimator == settled()
  expect estimator.to_local(timestamp) fails OutOfRange { timestamp: asked } and asked == timestamp
}

test "the whole range of timestamps is exact" {
  var estimator = Estimator.new(exact)
  far = max_timestamp
  expect estimator.add(exchange(-far, -far, -far, -far)) == :same_epoch
  expect estimator.add(exchange(far - 1, far, far, far - 1)) == :same_epoch
  expect estimator.to_local(far - 1) == Interval { low: far - 2, high: far - 1 }
  expect estimator.add(exchange(0, 0, 0, 0)) == :new_epoch
}

test "an interval that doesn't fit in an Int isn't returned" {
  var estimator = Estimator.new(exact)
  _ = estimator.add(exchange(0, 0, 0, 0))
  _ = estimator.add(exchange(1, 1, 1, max_timestamp))
  expect estimator.to_local(2) == Interval { low: 2, high: 2 * max_timestamp }
  expect estimator.to_local(3) is none
}

test "the offset is what to add to a remote time" {
  expect Estimator.new().offset_at(0) is none
  expect settled().offset_at(50) == Interval { low: 995, high: 1005 }
  expect settled().offset_at(200) == Interval { low: 985, high: 1015 }
  expect settled().offset_at(Int.min_value()) fails OutOfRange { .. }
}

test "a reading covers a whole tick, and an offset is for one instant" {
  estimator = settled(Options { local_tick: 0, remote_tick: 10 })
  expect estimator.offset_at(50) == Interval { low: 985, high: 1005 }
  expect estimator.to_local(50) == Interval { low: 1035, high: 1065 }
}

test "the rates are exact, and the drift is rounded outward" {
  var estimator = Estimator.new(exact)
  _ = estimator.add(trip(0, 1000))
  expect estimator.rates() == RateRange { low: Rate { local: 0, remote: 1 }, high: none }
  expect estimator.drift_ppb() is none

  _ = estimator.add(trip(300, 1030))
  expect estimator.rates().low == Rate { local: 320, remote: 300 }
  expect estimator.rates().high == Rate { local: 340, remote: 300 }
  expect estimator.drift_ppb() == Interval { low: 66_666_666, high: 133_333_334 }
}

test "the clocks may count in different units" {
  var estimator = Estimator.new()

  // The remote clock counts at 32,768 Hz, and the local one in microseconds.
  for second in 0..10 {
    local = second * 1_000_000
    _ = estimator.add(exchange(local - 200, second * 32_768, second * 32_768, local + 200))
  }

  expect estimator.to_local(16_384) == Interval { low: 499_769, high: 500_232 }
}

test "with a limit on drift, one exchange is enough" {
  var estimator = Estimator.new(Options { ..exact, max_drift_ppm: 100 })
  _ = estimator.add(trip(0, 1000))
  expect estimator.to_local(1_000_000) == Interval { low: 1_000_895, high: 1_001_105 }
  expect estimator.drift_ppb() == Interval { low: -100_000, high: 100_000 }
  expect estimator.add(trip(1_000_000, 1111)) == :new_epoch
  expect estimator.offset_at(2_000_000) == Interval { low: 1006, high: 1216 }
}

test "an exchange that's held for longer than it took can't fit with a limit on drift" {
  var estimator = Estimator.new(Options { ..exact, max_drift_ppm: 100 })
  expect estimator.add(exchange(0, 0, 500, 100)) == :new_epoch
  expect estimator.point_count() == 1
}

test "a refusal names the timestamp and the limit" {
  refusal = OutOfRange { timestamp: -4_500_000_000_000_000_001 }
  expect "{refusal}"
    == "the timestamp -4500000000000000001 is further from 0 than 4500000000000000000"
}

test "a drift that doesn't fit in an Int isn't returned, though the rate is" {
  // The first is the greatest whole rate whose drift fits.
  (steepest, drift) = each<(Int, Interval?)>(
    (9_223_372_037, Interval { low: -billion, high: 9_223_372_036_000_000_000 }),
    (9_223_372_038, none),
    (max_timestamp, none),
  )

  var estimator = Estimator.new(exact)
  _ = estimator.add(exchange(0, 0, 0, 0))
  _ = estimator.add(exchange(0, 1, 1, steepest))
  expect estimator.drift_ppb() == drift
  expect estimator.rates().high == Rate { local: steepest, remote: 1 }
}

test "a drift is none if even its low end is too large" {
  var estimator = Estimator.new(exact)
  for remote in [0, 1] {
    local = remote * max_timestamp
    expect estimator.add(exchange(local, remote, remote, local)) == :same_epoch
  }

  expect estimator.drift_ppb() is none
  expect estimator.rates().low == Rate { local: max_timestamp, remote: 1 }
  expect estimator.to_local(1) == Interval { low: max_timestamp, high: max_timestamp }
}

test "an offset that doesn't fit in an Int isn't returned, though the local time is" {
  var estimator = Estimator.new(exact)
  far = each(max_timestamp, -max_timestamp)
  step = far.sign()
  _ = estimator.add(exchange(0, -far, -far, 0))
  _ = estimator.add(exchange(far, step - far, step - far, far))
  expect estimator.to_local(2 * step - far) == Interval { low: 2 * far, high: 2 * far }
  expect estimator.offset_at(2 * step - far) is none
}

const largest_tick = 100_000_000_000_000_000

test "the largest ticks work at the ends of the range of timestamps" {
  var estimator = Estimator.new(Options { local_tick: largest_tick, remote_tick: largest_tick })
  far = max_timestamp
  for time in [-far, far] {
    expect estimator.add(exchange(time, time, time, time)) == :same_epoch
  }

  expect estimator.offset_at(0) == Interval { low: -largest_tick, high: largest_tick }
  expect estimator.to_local(0) == Interval { low: -largest_tick, high: 2 * largest_tick }
  expect estimator.to_local(far)?.high == 4_702_247_191_011_235_956
  expect estimator.to_local(-far)?.low == -4_602_247_191_011_235_956
  expect estimator.drift_ppb() == Interval { low: -21_978_022, high: 22_471_911 }
  expect estimator.add(exchange(far, -far, -far, far)) == :new_epoch
}

test "the largest limit on drift allows rates from 0 to 2" {
  var estimator = Estimator.new(Options { ..exact, max_drift_ppm: 1_000_000 })
  _ = estimator.add(exchange(0, 0, 0, 0))
  expect estimator.drift_ppb() == Interval { low: -billion, high: billion }
  expect estimator.to_local(max_timestamp) == Interval { low: 0, high: 2 * max_timestamp }

  local = each(-1, 0, 200, 201)
  outcome = estimator.add(exchange(local, 100, 100, local))
  expect (outcome == :same_epoch) == (0 <= local <= 200)
}

test "a limit of 0 on drift allows only a rate of 1" {
  var estimator = Estimator.new(Options { ..exact, max_drift_ppm: 0 })
  _ = estimator.add(trip(0, 1000))
  expect estimator.drift_ppb() == Interval { low: 0, high: 0 }
  expect estimator.offset_at(max_timestamp) == Interval { low: 995, high: 1005 }
}

fn panics(
  local_tick: Int = 1,
  remote_tick: Int = 1,
  max_drift_ppm: Int = 0,
  max_wander_ppb: Int = 0,
  history: Int = 1,
) -> Bool {
  tasks.isolated(() => {
    _ = Estimator.new(Options { local_tick, remote_tick, max_drift_ppm, max_wander_ppb, history })
  }) catch tasks.StopReport(_) {
    return true
  }

  false
}

test "an option that's just outside its range panics, and one at its end doesn't" {
  sim.allow_panics(9)
  for tick in [-1, 0, largest_tick, largest_tick + 1] {
    is_outside = tick < 0 or tick > largest_tick
    expect panics(local_tick: tick) == is_outside and panics(remote_tick: tick) == is_outside
  }

  expect panics(max_drift_ppm: -1) and panics(max_drift_ppm: 1_000_001)
  expect not panics(max_drift_ppm: 0) and not panics(max_drift_ppm: 1_000_000)
  expect panics(max_wander_ppb: -1) and panics(max_wander_ppb: 1_000_000_001)
  expect not panics(max_wander_ppb: 0) and not panics(max_wander_ppb: 1_000_000_000)
  expect panics(history: 0) and not panics(history: 1) and not panics(history: Int.max_value())
}

test "by default the rate is fixed, and the history is 64" {
  expect Options {}.max_wander_ppb == 0 and Options {}.history == 64
}

test "with a fixed rate, the history has no effect" {
  var short = settled(Options { ..exact, history: 1 }), long = settled()
  early = exchange(1049, 50, 50, 1051)
  expect short.add(early) == :same_epoch and long.add(early) == :same_epoch
  expect short.fit == long.fit and short.to_local(50) == Interval { low: 1049, high: 1051 }
}
