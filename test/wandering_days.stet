// Polls a peer once a second for days, while the local crystal's rate swings with its temperature.
// Both clocks count nanoseconds. The local one gains 40 ppm, plus 0.5 ppm either way each hour.
import clock_drift { Estimator, Exchange, Options }
import math { tau }
import random
import tasks

const second = 1_000_000_000
const day = 86_400

// Each run needs under 20 s. If a call's time grew with the epoch, the longest would need hours.
const limits = tasks.Limits { cpu: :total(120s) }

data Run { rounds: Int, set_forward_at: Int? = none }
data Report { new_epochs: List<Int>, misses: Int, median_width: Int, most_points: Int }

// How far the local clock is ahead of the remote one.
fn gain(remote: Int) -> F64 {
  hour = F64(3600 * second)
  40e-6 * F64(remote) + 0.5e-6 * hour / tau * (1.0 - (tau * F64(remote) / hour).cos())
}

fn whole(nanoseconds: F64) -> Int { nanoseconds.floor().to_int() else panic("it's under a day") }

fn delay(edit rng: random.Rng) -> Int { 100_000 + whole(-50_000.0 * (1.0 - rng.float()).ln()) }

fn simulated(run: Run) -> Report {
  var estimator = Estimator.new(Options { max_drift_ppm: 200, max_wander_ppb: 2000 })
  var rng = random.new(1), setting = 0
  var new_epochs = List<Int>(), misses = 0, widths = List<Int>(), most_points = 0
  for round in 0..run.rounds {
    if round == run.set_forward_at { setting = 5_000_000 }
    sent = round * second
    received = sent + delay(edit rng)
    returned = received + 20_000 + delay(edit rng)
    outcome = estimator.add(Exchange {
      local_sent: sent + whole(gain(sent)) + setting,
      remote_received: received,
      remote_sent: received + 20_000,
      local_received: returned + whole(gain(returned)) + setting,
    })

    if outcome == :new_epoch { new_epochs.push(round) }
    most_points = max(most_points, estimator.point_count())

    asked = sent + second / 2
    local = estimator.to_local(asked) else panic("one exchange is enough with a limit on drift")
    ahead = gain(asked) + F64(setting)
    if not F64(local.low - asked) <= ahead <= F64(local.high - asked) { misses += 1 }
    widths.push(local.high - local.low)
  }

  widths.sort()
  Report { new_epochs, misses, median_width: widths[widths.size / 2], most_points }
}

fn passes(job: Str, run: Run) -> Bool {
  start = Clock.monotonic()
  report = tasks.isolated(limits: limits, () => simulated(run)) catch tasks.StopReport(stop) {
    Console.print("{job}: {stop}")
    return false
  }

  Console.print("{job}: {report} in {Clock.monotonic() - start}")
  jumps: List<Int> = if run.set_forward_at is some(round) { [round] } else { [] }
  report.new_epochs == jumps
    and report.misses == 0
    and report.median_width < 240_000
    and report.most_points < 500
}

fn main() -> u8 {
  results = [
    passes("a day", Run { rounds: day }),
    passes("a day with a jump at noon", Run { rounds: day, set_forward_at: day / 2 }),
    passes("three days", Run { rounds: 3 * day }),
  ]

  if results.has(false) { 1 } else { 0 }
}
