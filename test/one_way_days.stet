// Takes ten one-way messages a second from a sensor that's seldom polled. The local crystal's rate
// only swings if there's a wander limit.
import clock_drift { Estimator, Exchange, Options }
import random
import ../support/crystal { Crystal, random_delay }
import ../support/shorthand { one_way }
import ../support/timing { passes }

const millisecond = 1_000_000
const period = 100 * millisecond
const minute = 600
const day = 1440 * minute

// Each run needs under 20 s. If a call's time grew with the epoch, most would need hours.
const cpu_limit = 120s

// The sensor is polled each minute until `polls_end`. A delay is 1 ms, plus `jitter` on average.
data Run {
  messages: Int,
  polls_end: Int = Int.max_value(),
  max_wander_ppb: Int = 2000,
  jitter: Int = 10 * millisecond,
}

data Report { epoch: Int, misses: Int, most_points: Int }

fn Run.delay(self, edit rng: random.Rng) -> Int { random_delay(edit rng, millisecond, @jitter) }

fn simulated(run: Run) -> Report {
  crystal = if run.max_wander_ppb == 0 { Crystal { swing: 0.0 } } else { Crystal {} }
  var estimator = Estimator.new(Options { max_drift_ppm: 200, max_wander_ppb: run.max_wander_ppb })
  var rng = random.new(1), misses = 0, most_points = 0
  for round in 0..run.messages {
    now = round * period
    if round % minute == 0 and round < run.polls_end {
      _ = estimator.add(Exchange {
        local_sent: crystal.read(now - run.delay(edit rng)),
        remote_received: now,
        remote_sent: now,
        local_received: crystal.read(now + run.delay(edit rng)),
      })
    }

    _ = estimator.add_one_way(one_way(now, crystal.read(now + run.delay(edit rng))))
    if round % 10 != 0 { continue }

    most_points = max(most_points, estimator.point_count())
    for asked in [now, rng.below(now + 1)] {
      local = estimator.to_local(asked) else panic("one exchange is enough with a limit on drift")
      if not crystal.is_within(local, asked) { misses += 1 }
    }
  }

  Report { epoch: estimator.epoch, misses, most_points }
}

fn keeps_the_truth(name: Str, run: Run, max_points: Int) -> Bool {
  passes(name, cpu_limit, () => {
    report = simulated(run)
    Console.print("{name}: {report}")
    report.epoch == 0 and report.misses == 0 and report.most_points <= max_points
  })
}

fn main() -> u8 {
  early = 3 * minute
  results = [
    keeps_the_truth(
      "a month on a line",
      Run { messages: 30 * day, polls_end: early, max_wander_ppb: 0 },
      40,
    ),
    keeps_the_truth("six hours of polls", Run { messages: day / 4 }, 500),
    keeps_the_truth("a day, polled at the start", Run { messages: day, polls_end: early }, 500),

    // On so steady a link, most messages limit a path.
    keeps_the_truth(
      "three hours with little jitter",
      Run { messages: day / 8, polls_end: early, jitter: 100 },
      70_000,
    ),
  ]

  if results.has(false) { 1 } else { 0 }
}
