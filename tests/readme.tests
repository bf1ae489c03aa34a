import clock_drift { Estimator, Exchange, OneWay, Options }
import ../support/shorthand { span }

test "the example in README.md, and the same with the default options" {
  (options, before, after) = each(
    (Options { max_drift_ppm: 200, max_wander_ppb: 5000 }, span(5491, 5508), span(5491, 5500)),
    (Options {}, span(5490, 5509), span(5490, 5501)),
  )

  var estimator = Estimator.new(options)
  for exchange in [
    Exchange { local_sent: 5000, remote_received: 10, remote_sent: 12, local_received: 5020 },
    Exchange { local_sent: 6001, remote_received: 1008, remote_sent: 1010, local_received: 6015 },
  ] {
    expect estimator.add(exchange) == :same_epoch
  }

  expect estimator.to_local(500) == before

  message = OneWay { remote_sent: 600, local_received: 5597 }
  expect estimator.add_one_way(message) == :same_epoch
  expect estimator.to_local(500) == after
}
