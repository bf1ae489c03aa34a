// Worked cases for a rate that wanders.
import clock_drift { Estimator, Exchange, Options, RateRange, max_timestamp }
import ../support/shorthand { exchange, one_epoch, poll, rate, span, tenth }

fn settled(options: Options = tenth) -> Estimator { one_epoch(options, [poll(0), poll(1000)]) }

test "a path can bend between two exchanges, and beyond them" {
  estimator = settled()
  expect estimator.to_local(500) == span(476, 524) and estimator.offset_at(500) == span(-24, 24)
  expect estimator.to_local(2000) == span(1909, 2100)
  expect estimator.to_local(-1000) == span(-1100, -909)
  expect estimator.rates() == RateRange { low: rate(10, 11), high: rate(11, 10) }
  expect estimator.drift_ppb() == span(-90_909_091, 100_000_000)
}

test "a change of rate that uses up the limit leaves one path" {
  var estimator = settled()
  expect estimator.add(poll(2000, offset: 100)) == :same_epoch
  expect estimator.to_local(500) == span(500, 500) and estimator.to_local(1500) == span(1550, 1550)
  expect estimator.to_local(3000) == span(3100, 3200)
  expect estimator.drift_ppb() == span(0, 100_000_000)
}

test "a change of rate that's over the limit is a jump" {
  (max_wander_ppb, offset) = each((0, 100), (100_000_000, 101))
  var estimator = settled(Options { ..tenth, max_wander_ppb })
  expect estimator.add(poll(2000, offset)) == :new_epoch
  expect estimator.epoch == 1 and estimator.to_local(3000) is none
}

test "a path keeps to the limit on drift" {
  var estimator = settled(Options { ..tenth, max_drift_ppm: 50_000 })
  expect estimator.to_local(500) == span(476, 524) and estimator.to_local(2000) == span(1950, 2050)

  var too_fast = copy estimator
  expect too_fast.add(poll(2000, offset: 51)) == :new_epoch

  expect estimator.add(poll(2000, offset: 50)) == :same_epoch
  expect estimator.to_local(3000) == span(3004, 3100)
  expect estimator.drift_ppb() == span(-45_454_546, 50_000_000)
}

test "the order of the exchanges doesn't matter" {
  var exchanges: List<Exchange> = [
    exchange(5000, 10, 12, 5020),
    exchange(6001, 1008, 1010, 6015),
    exchange(7040, 2000, 2003, 7052),
  ]

  exchanges.swap(0, each(0..3))
  exchanges.swap(1, each(1..3))
  estimator = one_epoch(Options { max_wander_ppb: 50_000_000 }, exchanges)
  expect estimator.to_local(500) == span(5483, 5516)
  expect estimator.to_local(1500) == span(6507, 6541)
  expect estimator.to_local(2500) == span(7531, 7585)
  expect estimator.drift_ppb() == span(-15_905_051, 67_867_868)
}

test "the limit suits clocks with different units" {
  estimator = one_epoch(Options { max_wander_ppb: 2000 }, [
    exchange(1_000_000_000, 32_771, 32_772, 1_000_250_000),
    exchange(61_000_000_000, 1_998_851, 1_998_852, 61_000_250_000),
  ])

  expect estimator.to_local(1_000_000) == span(30_517_426_062, 30_517_766_566)
  expect estimator.to_local(2_031_616) == span(61_999_871_763, 62_000_164_615)
}

test "the least and greatest limits are exact over the whole range of timestamps" {
  far = max_timestamp
  ends = [poll(-far), poll(far)]
  least = one_epoch(Options { ..tenth, max_wander_ppb: 1 }, ends)
  expect least.to_local(0) == span(-2_249_999_999, 2_249_999_999)
  expect least.drift_ppb() == span(-1, 1)

  greatest = one_epoch(Options { ..tenth, max_wander_ppb: 1_000_000_000 }, ends)
  expect greatest.to_local(0) == span(-far / 3, far / 3)
  expect greatest.rates() == RateRange { low: rate(1, 2), high: rate(2, 1) }
}

test "a rate that's beyond an Int is no limit" {
  far = max_timestamp
  options = Options { ..tenth, local_tick: far / 45, max_wander_ppb: 1_000_000_000 }
  estimator = one_epoch(options, [poll(0, offset: -far), poll(1, offset: far - 1)])
  expect estimator.rates() == RateRange { low: rate(4_450_000_000_000_000_000, 1), high: none }
  expect estimator.drift_ppb() is none and estimator.to_local(far) is none
}

test "a new epoch keeps the request only if that showed the jump, and fits its reply" {
  var estimator = settled()
  (jumped, points) = each(
    (exchange(2500, 2000, 2000, 2510), 2),
    (exchange(1490, 2000, 2000, 1500), 1),
    (exchange(2500, 2000, 2000, 2499), 1),
  )

  expect estimator.add(jumped) == :new_epoch and estimator.point_count() == points
}

// With a history of 2, the times before 3000 are old.
fn with_old_times() -> Estimator {
  one_epoch(Options { ..tenth, history: 2 }, List.filled_by(5, i => poll(1000 * i)))
}

test "only an answer about an old time may be wider than it has to be" {
  estimator = with_old_times()
  expect estimator.to_local(3500) == span(3476, 3524)
  expect estimator.to_local(5000) == span(4909, 5100)
  expect estimator.to_local(500) is some(local)
    and 250 <= local.low <= 476
    and 524 <= local.high <= 728
}

test "an old exchange that fits is ignored, and a restart is noticed" {
  var estimator = with_old_times()
  expect estimator.add(poll(500)) == :same_epoch
  expect estimator.to_local(500) == with_old_times().to_local(500)
  expect estimator.add(poll(10, offset: 4990)) == :new_epoch

  // No time is old in the new epoch.
  expect estimator.add(poll(1010, offset: 4990)) == :same_epoch
  expect estimator.to_local(510) == span(5476, 5524)
}

test "an exchange is old if either of its remote timestamps is" {
  var estimator = one_epoch(Options { ..tenth, remote_tick: 5, history: 1 }, [poll(1000)])
  (received, sent) = each((999, 1001), (1001, 999), (1000, 1001), (1001, 1000))
  expect estimator.add(exchange(1000, received, sent, 1010)) == :same_epoch
  expect (estimator.point_count() == 2) == (min(received, sent) < 1000)
}

test "a remote clock that stands still doesn't use up memory" {
  var estimator = Estimator.new(Options { ..tenth, remote_tick: 10_000, history: 2 })
  for offset in 0..1000 { expect estimator.add(poll(0, offset)) == :same_epoch }
  expect estimator.point_count() == 2
}
