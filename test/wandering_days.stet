// Polls a peer once a second for days, while the local crystal's rate swings with its temperature.
import clock_drift { Estimator, Exchange, Options }
import random
import ../support/crystal { Crystal, random_delay }
import ../support/timing { passes }

const second = 1_000_000_000
const day = 86_400

// Each run needs under 20 s. If a call's time grew with the epoch, the longest would need hours.
const cpu_limit = 120s

data Run { rounds: Int, set_forward_at: Int? = none }
data Report { new_epochs: List<Int>, misses: Int, median_width: Int, most_points: Int }

fn delay(edit rng: random.Rng) -> Int { random_delay(edit rng, 100_000, 50_000) }

fn simulated(run: Run) -> Report {
  var estimator = Estimator.new(Options { max_drift_ppm: 200, max_wander_ppb: 2000 })
  var rng = random.new(1), crystal = Crystal {}
  var new_epochs = List<Int>(), misses = 0, widths = List<Int>(), most_points = 0
  for round in 0..run.rounds {
    if round == run.set_forward_at { crystal.setting = 5_000_000 }
    sent = round * second
    received = sent + delay(edit rng)
    returned = received + 20_000 + delay(edit rng)
    outcome = estimator.add(Exchange {
      local_sent: crystal.read(sent),
      remote_received: received,
      remote_sent: received + 20_000,
      local_received: crystal.read(returned),
    })

    if outcome == :new_epoch { new_epochs.push(round) }
    most_points = max(most_points, estimator.point_count())

    asked = sent + second / 2
    local = estimator.to_local(asked) else panic("one exchange is enough with a limit on drift")
    if not crystal.is_within(local, asked) { misses += 1 }
    widths.push(local.high - local.low)
  }

  widths.sort()
  Report { new_epochs, misses, median_width: widths[widths.size / 2], most_points }
}

fn keeps_the_truth(name: Str, run: Run) -> Bool {
  passes(name, cpu_limit, () => {
    report = simulated(run)
    Console.print("{name}: {report}")
    jumps: List<Int> = if run.set_forward_at is some(round) { [round] } else { [] }
    report.new_epochs == jumps
      and report.misses == 0
      and report.median_width < 240_000
      and report.most_points < 500
  })
}

fn main() -> u8 {
  results = [
    keeps_the_truth("a day", Run { rounds: day }),
    keeps_the_truth("a day with a jump at noon", Run { rounds: day, set_forward_at: day / 2 }),
    keeps_the_truth("three days", Run { rounds: 3 * day }),
  ]

  if results.has(false) { 1 } else { 0 }
}
