// Times the package on a typical link, and on the worst ones for the size of its hulls.
import clock_drift { Estimator, Exchange, OneWay, Options }
import random
import ../support/shorthand { poll }

const count = 1_000_000
const second = 1_000_000_000

// Delays that fall and then rise along a parabola put every message on a hull.
fn curved(round: Int) -> Exchange {
  delay = 1000 * second + (round - count / 2).pow(2)
  poll(round * second, out: delay, back: delay)
}

fn time(name: Str, exchanges: [Exchange], options: Options = Options {}) {
  var estimator = Estimator.new(options), most_points = 0, converted = 0
  start = Clock.monotonic()
  for each in exchanges {
    _ = estimator.add(each)
    most_points = max(most_points, estimator.point_count())
  }

  added = Clock.monotonic()
  for each in exchanges {
    if estimator.to_local(each.remote_sent) is not none { converted += 1 }
  }

  Console.print("{name}: added {exchanges.size} in {added - start}, keeping up to {most_points}")
  Console.print("{name}: converted {converted} in {Clock.monotonic() - added}")
}

// Only the first few exchanges are added whole, and the rest come as one-way messages.
fn time_one_way(name: Str, exchanges: [Exchange], options: Options = Options {}) {
  var estimator = Estimator.new(options), most_points = 0
  for each in exchanges[..3] { _ = estimator.add(each) }
  start = Clock.monotonic()
  for each in exchanges[3..] {
    _ = estimator.add_one_way(OneWay {
      remote_sent: each.remote_sent,
      local_received: each.local_received,
    })

    most_points = max(most_points, estimator.point_count())
  }

  Console.print(
    "{name}: added {exchanges.size} in {Clock.monotonic() - start}, keeping up to {most_points}"
  )
}

fn main() {
  var rng = random.new(1)
  jitter = second / 50
  typical = List.filled_by(count, i => {
    poll(i * second, out: rng.below(jitter), back: rng.below(jitter))
  })

  time("random", typical)
  time("random, with a wander limit", typical, Options { max_wander_ppb: 2000 })
  time_one_way("one-way", typical)
  time_one_way("one-way, with a wander limit", typical, Options { max_wander_ppb: 2000 })
  time("curved", List.filled_by(count, curved))

  var shuffled = List.filled_by(count / 20, i => curved(i * 20))
  rng.shuffle(edit shuffled)
  time("curved and shuffled", shuffled)
}
