// Runs the package on simulated clocks at a real scale, and checks its answers against the truth.
import clock_drift { Estimator, Exchange, Options, Tick }
import random

// The local clock counts nanoseconds since 1970, and the remote one since it was switched on.
data Clocks { offset: Int, drift_ppb: Int, tick: Tick }

const second = 1_000_000_000

fn random_clocks(edit rng: random.Rng, tick: Tick) -> Clocks {
  offset = 1_800_000_000 * second + rng.below(second)
  Clocks { offset, drift_ppb: rng.below(400_001) - 200_000, tick }
}

fn Clocks.options(self, max_drift_ppm: Int?) -> Options {
  Options { local_tick: @tick, remote_tick: @tick, max_drift_ppm }
}

// The true local time, in billionths of a nanosecond, so that it's exact.
fn Clocks.true_local(self, remote: Int) -> i128 {
  i128(@offset) * second + i128(remote) * (second + @drift_ppb)
}

fn Clocks.read_local(self, now: Int) -> Int { Int(@true_local(now) / second) / @tick * @tick }
fn Clocks.read_remote(self, now: Int) -> Int { now / @tick * @tick }

// A delay may be nothing at all, or long enough for other exchanges to overtake it.
fn delay(edit rng: random.Rng, longest: Int) -> Int { rng.below(longest) >> rng.below(40) }

fn Clocks.exchange(self, edit rng: random.Rng, sent: Int, longest_delay: Int) -> Exchange {
  received = sent + delay(edit rng, longest_delay)
  answered = received + delay(edit rng, longest_delay)
  Exchange {
    local_sent: @read_local(sent),
    remote_received: @read_remote(received),
    remote_sent: @read_remote(answered),
    local_received: @read_local(answered + delay(edit rng, longest_delay)),
  }
}

fn expect_truth(estimator: Estimator, clocks: Clocks, now: Int) {
  truth = clocks.true_local(now)
  expect estimator.to_local(clocks.read_remote(now)) is some(local)
    and i128(local.low) * second <= truth <= i128(local.high) * second

  expect estimator.offset_at(now) is some(offset)
    and i128(offset.low + now) * second <= truth <= i128(offset.high + now) * second

  expect estimator.drift_ppb() is some(drift) and drift.low <= clocks.drift_ppb <= drift.high
}

test "steady clocks never jump, and the truth is in every range" (seed: u32) {
  var rng = random.new(seed)
  clocks = random_clocks(edit rng, each(1, 1_000_000))
  var estimator = Estimator.new(clocks.options(each(none, some(200))))
  for round in 0..100 {
    expect estimator.add(clocks.exchange(edit rng, round * second, 5 * second)) == :same_epoch
    if round >= 12 { expect_truth(estimator, clocks, rng.below(1000 * second)) }
  }
}

test "a jump is noticed, and then the new truth is in every range" (seed: u32) {
  var rng = random.new(seed)
  before = random_clocks(edit rng, 1)
  after = Clocks { ..before, offset: before.offset + each(-second, second) / 100 }
  var estimator = Estimator.new(before.options(each(none, some(200))))
  for round in 0..20 {
    _ = estimator.add(before.exchange(edit rng, round * second, 1_000_000))
  }

  for round in 20..40 {
    _ = estimator.add(after.exchange(edit rng, round * second, 1_000_000))
    expect estimator.epoch == 1

    // The epoch may begin with just a reply. Then it can take two more exchanges to limit the rate.
    if round > 21 or (round == 21 and estimator.rates().high is not none) {
      expect_truth(estimator, after, rng.below(1000 * second))
    }
  }
}

test "a long run keeps few points, and pins the drift down" {
  var rng = random.new(1)
  clocks = random_clocks(edit rng, 1)
  var estimator = Estimator.new()
  for round in 0..20_000 {
    _ = estimator.add(clocks.exchange(edit rng, round * second, second / 10))
    expect estimator.point_count() <= 24
  }

  expect estimator.drift_ppb() is some(drift) and drift.high - drift.low <= 2
}
