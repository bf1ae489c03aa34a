// Worked cases for inputs that end the answers or make them wrong, until the next poll.
import clock_drift { Options }
import ../support/shorthand { exact, exchange, one_way, polled_twice, span }

const drift_limited = Options { ..exact, max_drift_ppm: 100 }

test "a corrupt message ends the answers until the next poll" {
  var estimator = polled_twice(drift_limited)
  expect estimator.add_one_way(one_way(1_000_000_000, 2000)) == :new_epoch and estimator.epoch == 1
  expect estimator.add_one_way(one_way(2100, 2110)) == :same_epoch
  expect estimator.to_local(2100) is none
  expect estimator.add(exchange(2190, 2200, 2200, 2210)) == :new_epoch and estimator.epoch == 2
  expect estimator.to_local(2100) == span(2089, 2111)
}

test "an exchange that was in flight at a jump brings back the old clocks until the next poll" {
  var estimator = polled_twice(drift_limited)
  expect estimator.add(exchange(2000, 7010, 7010, 2020)) == :new_epoch and estimator.epoch == 1
  expect estimator.add(exchange(1900, 1910, 1910, 2030)) == :new_epoch and estimator.epoch == 2
  expect estimator.to_local(7020) == span(7009, 7141)
  expect estimator.add(exchange(2100, 7110, 7110, 2120)) == :new_epoch and estimator.epoch == 3
  expect estimator.add(exchange(2200, 7210, 7210, 2220)) == :same_epoch
  expect estimator.to_local(7020) == span(2009, 2031)
}

test "two jumps in one exchange mislead until the next poll" {
  var estimator = polled_twice()
  expect estimator.add(exchange(2000, 100, 5000, 2020)) == :new_epoch and estimator.epoch == 1
  expect estimator.to_local(5500) == span(2000, 2023)
  expect estimator.add(exchange(2990, 6000, 6000, 3010)) == :new_epoch and estimator.epoch == 2
  expect estimator.add(exchange(3990, 7000, 7000, 4010)) == :same_epoch
  expect estimator.to_local(5500) == span(2480, 2520)
}
