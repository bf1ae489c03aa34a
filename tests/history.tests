// Runs long epochs at a real scale, and compares a short history with one that never runs out.
import clock_drift { Estimator, Exchange, Options }
import random

const rounds = 100

// The true local time at each round. The rate jumps about between 1 and 1 + the limit.
fn random_path(edit rng: random.Rng, period: Int, max_wander_ppb: Int) -> List<Int> {
  most_gain = Int(i128(period) * max_wander_ppb / 1_000_000_000)
  var local = -rounds * period, gain = 0
  List.filled_by(rounds, _ => {
    if rng.below(10) == 0 {
      gain = [0, most_gain, rng.below(most_gain + 1)][rng.below(3)]
    }

    local += period + gain
    local
  })
}

test "if no exchange comes old, the history changes nothing but old answers" (seed: u32) {
  var rng = random.new(seed)
  period = [1000, 1_000_000_000, 40_000_000_000_000_000][rng.below(3)]
  options = Options {
    local_tick: rng.below(2),
    remote_tick: rng.below(period / 100) >> rng.below(60),
    max_drift_ppm: [none, some(1_000_000)][rng.below(2)],
    max_wander_ppb: 1_000_000_000 >> rng.below(30),
    history: 1 + rng.below(6),
  }

  truth = random_path(edit rng, period, options.max_wander_ppb)
  longest_delay = period >> rng.below(10)
  jump = if rng.below(2) == 0 { 0 } else { rng.below(period) }

  // An exchange is only overtaken by others of its own group, which are too few to make it old.
  var order = List.filled_by(rounds, round => round)
  for from in 0..rounds by options.history {
    rng.shuffle(edit order[from..min(from + options.history, rounds)])
  }

  var short = Estimator.new(options)
  var endless = Estimator.new(Options { ..options, history: Int.max_value() })
  for done, round in order {
    local = truth[round] + if round < rounds / 2 { 0 } else { jump }
    exchange = Exchange {
      local_sent: local - rng.below(longest_delay),
      remote_received: round * period,
      remote_sent: round * period,
      local_received: local + rng.below(longest_delay),
    }

    expect short.add(exchange) == endless.add(exchange)
    expect short.rates() == endless.rates() and short.drift_ppb() == endless.drift_ppb()

    group_start = done / options.history * options.history
    recent = group_start * period + rng.below(8 * period)
    expect short.to_local(recent) == endless.to_local(recent)
    expect short.offset_at(recent) == endless.offset_at(recent)

    if jump == 0 {
      expect short.epoch == 0
      past = rng.below(rounds)
      if short.to_local(past * period) is some(span) { expect span.low <= truth[past] <= span.high }
    }
  }
}
