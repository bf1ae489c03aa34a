import clock_drift { Estimator, Exchange, OneWay }

test "the example in README.md" {
  var estimator = Estimator.new()
  for exchange in [
    Exchange { local_sent: 5000, remote_received: 10, remote_sent: 12, local_received: 5020 },
    Exchange { local_sent: 6001, remote_received: 1008, remote_sent: 1010, local_received: 6015 },
  ] {
    expect estimator.add(exchange) == :same_epoch
  }

  expect estimator.to_local(500) is some(local) and local.low == 5490 and local.high == 5509

  message = OneWay { remote_sent: 600, local_received: 5597 }
  expect estimator.add_one_way(message) == :same_epoch
  expect estimator.to_local(500) is some(local) and local.low == 5490 and local.high == 5501
}
