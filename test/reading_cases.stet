// Worked cases for long runs of a sensor's readings, with their answers and their costs. Both
// clocks count nanoseconds. Each time is compared with another from the same run, to suit any
// machine.
import clock_drift { Estimator, Exchange, Interval, OneWay, Options }
import ./timing { cpu_time, is_within, passes }

const millisecond = 1_000_000
const period = 100 * millisecond

fn poll(remote: Int) -> Exchange {
  Exchange {
    local_sent: remote - millisecond,
    remote_received: remote,
    remote_sent: remote,
    local_received: remote + millisecond,
  }
}

fn reading(round: Int) -> OneWay {
  OneWay { remote_sent: round * period, local_received: round * period + millisecond }
}

fn polled_once(history: Int) -> Estimator {
  var estimator = Estimator.new(Options {
    local_tick: 0,
    remote_tick: 0,
    max_drift_ppm: 200,
    max_wander_ppb: 5000,
    history,
  })

  _ = estimator.add(poll(0))
  estimator
}

fn time_to_add(
  edit estimator: Estimator,
  first: Int,
  last: Int,
  message: fn(Int) -> OneWay,
) -> Int {
  cpu_time(() => {
    for round in first..=last { _ = estimator.add_one_way(message(round)) }
  })
}

fn span(low: Int, high: Int) -> Interval { Interval { low, high } }

// The first readings grow distant at about the 500,000th.
fn some_grow_distant() -> Bool {
  var estimator = polled_once(500)
  _ = time_to_add(edit estimator, 1, 300_000, reading)
  before = time_to_add(edit estimator, 300_001, 500_000, reading)
  _ = time_to_add(edit estimator, 500_001, 600_000, reading)
  after = time_to_add(edit estimator, 600_001, 800_000, reading)
  is_within(3, "200,000 readings once some are distant", before, after)
    and estimator.epoch == 0
    and estimator.to_local(60_000_000_000_000) == span(59_987_999_000_000, 60_000_001_000_000)
    and estimator.drift_ppb() == span(-200_000, 5026)
}

fn main() -> u8 {
  results = [passes("some grow distant", some_grow_distant)]
  if results.has(false) { 1 } else { 0 }
}
