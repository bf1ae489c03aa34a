// Takes ten readings a second from a sensor that's seldom polled. Both clocks count nanoseconds.
// The local one gains 40 ppm, and with a wander limit, 0.5 ppm either way each hour besides.
import clock_drift { Estimator, Exchange, OneWay, Options }
import math { tau }
import random
import tasks

const millisecond = 1_000_000
const period = 100 * millisecond
const minute = 600
const day = 1440 * minute

// Each run needs under 20 s. If a call's time grew with the epoch, most would need hours.
const limits = tasks.Limits { cpu: :total(120s) }

// The sensor is polled each minute until `polls_end`. A delay is 1 ms, plus `jitter` on average.
data Run {
  readings: Int,
  polls_end: Int = Int.max_value(),
  max_wander_ppb: Int = 2000,
  jitter: Int = 10 * millisecond,
}

data Report { epoch: Int, misses: Int, most_points: Int }

// How far the local clock is ahead of the remote one.
fn Run.gain(self, remote: Int) -> F64 {
  hour = F64(60 * minute * period)
  swing = if @max_wander_ppb == 0 { 0.0 } else { 0.5e-6 }
  40e-6 * F64(remote) + swing * hour / tau * (1.0 - (tau * F64(remote) / hour).cos())
}

fn Run.local_time(self, remote: Int) -> Int { remote + whole(@gain(remote)) }

fn Run.delay(self, edit rng: random.Rng) -> Int {
  millisecond + whole(-F64(@jitter) * (1.0 - rng.float()).ln())
}

fn whole(nanoseconds: F64) -> Int { nanoseconds.floor().to_int() else panic("it's under a day") }

fn simulated(run: Run) -> Report {
  var estimator = Estimator.new(Options { max_drift_ppm: 200, max_wander_ppb: run.max_wander_ppb })
  var rng = random.new(1), misses = 0, most_points = 0
  for round in 0..run.readings {
    now = round * period
    if round % minute == 0 and round < run.polls_end {
      _ = estimator.add(Exchange {
        local_sent: run.local_time(now - run.delay(edit rng)),
        remote_received: now,
        remote_sent: now,
        local_received: run.local_time(now + run.delay(edit rng)),
      })
    }

    local_received = run.local_time(now + run.delay(edit rng))
    _ = estimator.add_one_way(OneWay { remote_sent: now, local_received })
    if round % 10 != 0 { continue }

    most_points = max(most_points, estimator.point_count())
    for asked in [now, rng.below(now + 1)] {
      local = estimator.to_local(asked) else panic("one exchange is enough with a limit on drift")
      if not F64(local.low - asked) <= run.gain(asked) <= F64(local.high - asked) { misses += 1 }
    }
  }

  Report { epoch: estimator.epoch, misses, most_points }
}

fn passes(job: Str, run: Run, max_points: Int) -> Bool {
  start = Clock.monotonic()
  report = tasks.isolated(limits: limits, () => simulated(run)) catch tasks.StopReport(stop) {
    Console.print("{job}: {stop}")
    return false
  }

  Console.print("{job}: {report} in {Clock.monotonic() - start}")
  report.epoch == 0 and report.misses == 0 and report.most_points <= max_points
}

fn main() -> u8 {
  early = 3 * minute
  results = [
    passes(
      "a month on a line",
      Run { readings: 30 * day, polls_end: early, max_wander_ppb: 0 },
      40,
    ),
    passes("six hours of polls", Run { readings: day / 4 }, 500),
    passes("a day, polled at the start", Run { readings: day, polls_end: early }, 500),

    // On so steady a link, most readings limit a path.
    passes(
      "three hours with little jitter",
      Run { readings: day / 8, polls_end: early, jitter: 100 },
      70_000,
    ),
  ]

  if results.has(false) { 1 } else { 0 }
}
