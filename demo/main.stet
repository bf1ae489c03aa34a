// Polls a simulated sensor once a second, over a link that takes 1 to 21 ms each way. All times are
// in microseconds. The local clock gains 40 ppm on the sensor's, which is set forward by a quarter
// of a second after ten minutes.
import clock_drift { Estimator, Exchange, Options }
import random

const second = 1_000_000

fn sensor_time(local: Int) -> Int {
  steady = (local - 5 * second) * 1_000_000 / 1_000_040
  if local < 610 * second { steady } else { steady + second / 4 }
}

// A real program sends a message here, and reads its own clock before and after.
fn poll(edit rng: random.Rng, now: Int) -> Exchange {
  arrival = now + 1000 + rng.below(20_000)
  departure = arrival + 100
  Exchange {
    local_sent: now,
    remote_received: sensor_time(arrival),
    remote_sent: sensor_time(departure),
    local_received: departure + 1000 + rng.below(20_000),
  }
}

// Converts a timestamp that the sensor made just now, and shows the result relative to the truth.
fn report(estimator: Estimator, now: Int) -> Text {
  local = estimator.to_local(sensor_time(now)) else return "too few exchanges"
  drift = estimator.drift_ppb() else return "too few exchanges"
  error = "true time {local.low - now} to +{local.high - now} us"
  "{error}, drift {drift.low} to {drift.high} ppb, {estimator.point_count()} points"
}

fn main() {
  var estimator = Estimator.new(Options { max_drift_ppm: 200 }), rng = random.new(7)
  for round in 0..1200 {
    now = (10 + round) * second
    if estimator.add(poll(edit rng, now)) == :new_epoch {
      Console.print("{round} s: a clock jumped, so epoch {estimator.epoch} begins")
    }

    if round % 600 is 0 | 10 | 100 | 599 { Console.print("{round} s: {report(estimator, now)}") }
  }
}
