// Runs long streams of one-way messages with a wander limit. It compares them with an estimator
// that keeps every one, which gets each as an exchange whose request left too early to matter.
import clock_drift { Estimator, Exchange, OneWay, Options, max_timestamp }
import random

const period = 1000

// A message from the peer, which is a reply if it has the time when a request was sent.
data Reading { remote: Int, local_sent: Int?, local_received: Int }

data Pair { sparing: Estimator, keeping: Estimator }

fn Pair.new(options: Options) -> Pair {
  keeping = Estimator.new(Options { ..options, history: Int.max_value() })
  Pair { sparing: Estimator.new(options), keeping }
}

fn Pair.add(edit self, reading: Reading) {
  Reading { remote, local_sent, local_received } = reading
  exchange = Exchange {
    local_sent: local_sent else -max_timestamp,
    remote_received: remote,
    remote_sent: remote,
    local_received,
  }

  outcome = if local_sent is none {
    @sparing.add_one_way(OneWay { remote_sent: remote, local_received })
  } else {
    @sparing.add(exchange)
  }

  expect outcome == :same_epoch and @keeping.add(exchange) == :same_epoch
}

fn Pair.expect_same_at(self, remote: Int) {
  expect @sparing.to_local(remote) == @keeping.to_local(remote)
  expect @sparing.rates() == @keeping.rates() and @sparing.drift_ppb() == @keeping.drift_ppb()
}

fn random_options(edit rng: random.Rng, history: Int) -> Options {
  Options {
    local_tick: rng.below(2),
    remote_tick: rng.below(2),
    max_drift_ppm: [none, some(1_000_000)][rng.below(2)],
    max_wander_ppb: 1_000_000_000 >> rng.below(12),
    history,
  }
}

// The rate jumps about between 1 and 1 + the limit. Every so many readings is a reply.
fn random_stream(edit rng: random.Rng, options: Options, count: Int, polls: Int) -> List<Reading> {
  most_gain = period * options.max_wander_ppb / 1_000_000_000
  longest_delay = [1, 30, 3000][rng.below(3)]
  var local = 0, gain = 0
  List.filled_by(count, round => {
    if rng.below(100) == 0 { gain = rng.below(most_gain + 1) }
    local += period + gain
    Reading {
      remote: round * period,
      local_sent: if round % polls == 0 { local - rng.below(longest_delay) } else { none },
      local_received: local + rng.below(longest_delay),
    }
  })
}

test "dropping one-way messages changes no answer about a time that isn't old" (seed: u32) {
  var rng = random.new(seed)
  options = random_options(edit rng, 1 + rng.below(4))
  polls = [7, 60, 200][rng.below(3)]
  var pair = Pair.new(options)
  for round, reading in random_stream(edit rng, options, 700, polls) {
    pair.add(reading)
    if round % 10 == 0 {
      horizon = (round / polls - options.history + 1) * polls * period
      pair.expect_same_at(horizon + rng.below((options.history + 1) * polls * period))
    }
  }
}

test "a long stream can come in any order" (seed: u32) {
  var rng = random.new(seed)
  options = random_options(edit rng, 64)
  var readings = random_stream(edit rng, options, 500, 100), pair = Pair.new(options)
  match rng.below(3) {
    0 => readings.reverse()
    1 => readings.sort_by(reading => reading.local_sent is not none)
    else => rng.shuffle(edit readings)
  }

  for reading in readings { pair.add(reading) }
  for _ in 0..30 { pair.expect_same_at(rng.below(600 * period) - 50 * period) }
}
