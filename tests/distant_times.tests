// Worked cases for when one-way messages make a time distant.
import clock_drift { Estimator, Options }
import ../support/shorthand { exact, exchange, one_way, span, tenth }

const millisecond = 1_000_000

test "messages grow distant though polls come between them" {
  var estimator =
    Estimator.new(Options { ..exact, max_drift_ppm: 200, max_wander_ppb: 5000, history: 10 })
  for round in 0..=45_000 {
    now = round * 100 * millisecond
    outcome = if round % 5000 == 0 {
      estimator.add(exchange(now - millisecond, now, now, now + millisecond))
    } else {
      estimator.add_one_way(one_way(now, now + millisecond))
    }

    expect outcome == :same_epoch
  }

  expect estimator.point_count() <= 25_000
  expect estimator.drift_ppb() == span(-5445, 5445)
  expect estimator.to_local(4_250_000_000_000) == span(4_249_998_375_001, 4_250_001_000_000)
  expect estimator.to_local(250_000_000_000) is some(local)
    and local.low == 249_998_375_001
    and 250_001_000_000 <= local.high <= 250_001_624_999
}

test "a time with one too few later messages isn't distant" {
  var estimator = Estimator.new(Options { ..tenth, history: 2 })
  expect estimator.add(exchange(0, 0, 0, 0)) == :same_epoch
  for round in 1..=5000 {
    now = 1000 * round
    delay = if round == 1 or round == 5000 { 0 } else { 10 }
    expect estimator.add_one_way(one_way(now, now + delay)) == :same_epoch
    if round == 4000 {
      expect estimator.add(exchange(4_000_490, 4_000_500, 4_000_500, 4_000_510)) == :same_epoch
    }
  }

  expect estimator.to_local(3_001_000) == span(2_927_842, 3_001_010)
}
