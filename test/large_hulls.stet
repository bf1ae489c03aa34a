// Checks the costs that README.md gives, on hulls that keep every point. Each job needs a second
// or two. If its calls were linear where they should be logarithmic, or quadratic where they
// should be linear, it would need many minutes.
import clock_drift { Estimator, Exchange }
import ../support/shorthand { exact, poll }
import ../support/timing { passes }

const count = 1_000_000
const second = 1_000_000_000
const cpu_limit = 30s

fn poll_in(round: Int, delay: Int) -> Exchange { poll(round * second, out: delay, back: delay) }

// Delays that fall and then rise along a parabola put every message on a hull.
fn curved_delay(round: Int) -> Int { 1000 * second + (round - count / 2).pow(2) }

fn keeping_every_point() -> Estimator {
  var estimator = Estimator.new(exact)
  for round in 0..count { _ = estimator.add(poll_in(round, curved_delay(round))) }
  estimator
}

fn adds_in_order() -> Bool { keeping_every_point().point_count() == 2 * count }

fn answers() -> Bool {
  estimator = keeping_every_point()
  every round in 0..count {
    remote = round * second
    delay = curved_delay(round)
    estimator.to_local(remote) is some(local)
      and local.high - remote == delay
      and estimator.offset_at(remote) is some(offset)
      and offset.low == -delay
      and estimator.drift_ppb() is not none
      and estimator.rates().high is not none
      and estimator.point_count() == 2 * count
  }
}

// Each of these exchanges is quicker than the last, and drops a few points from the new end.
fn drops_from_the_new_end() -> Bool {
  var estimator = keeping_every_point()
  last = count - 1
  for step in 1..=count {
    _ = estimator.add(poll_in(last, curved_delay(last) - step * 100_000))
  }

  estimator.epoch == 0 and count < estimator.point_count() < 3 * count / 2
}

// An exchange from the middle arrives late, and is so quick that it drops half of the points.
fn drops_from_the_middle() -> Bool {
  var estimator = keeping_every_point()
  _ = estimator.add(poll_in(count / 2, curved_delay(count / 2) - (count / 4).pow(2)))
  estimator.epoch == 0 and estimator.point_count() == count + 4
}

fn main() -> u8 {
  results = [
    passes("adding in order", cpu_limit, adds_in_order),
    passes("answering", cpu_limit, answers),
    passes("dropping from the new end", cpu_limit, drops_from_the_new_end),
    passes("dropping from the middle", cpu_limit, drops_from_the_middle),
  ]

  if results.has(false) { 1 } else { 0 }
}
