// Worked cases for long runs of one-way messages, with their answers and their costs. Both clocks
// count nanoseconds. Each time is compared with another from the same run, to suit any machine.
import clock_drift { Estimator, Exchange, OneWay, Options }
import random
import ../support/shorthand { exact, one_way, poll, span }
import ../support/timing { cpu_time, is_within, passes }

const millisecond = 1_000_000
const period = 100 * millisecond

// No job needs much over 20 s, so this only stops one that has already failed.
const cpu_limit = 60s

fn steady_message(round: Int) -> OneWay { one_way(round * period, round * period + millisecond) }

fn polled_once(history: Int) -> Estimator {
  var estimator =
    Estimator.new(Options { ..exact, max_drift_ppm: 200, max_wander_ppb: 5000, history })
  _ = estimator.add(poll(0, out: millisecond, back: millisecond))
  estimator
}

fn time_to_add(
  edit estimator: Estimator,
  first: Int,
  last: Int,
  message: fn(Int) -> OneWay,
) -> Int {
  cpu_time(() => {
    for round in first..=last { _ = estimator.add_one_way(message(round)) }
  })
}

// The first messages grow distant at about the 500,000th.
fn some_grow_distant() -> Bool {
  var estimator = polled_once(500)
  _ = time_to_add(edit estimator, 1, 300_000, steady_message)
  before = time_to_add(edit estimator, 300_001, 500_000, steady_message)
  _ = time_to_add(edit estimator, 500_001, 600_000, steady_message)
  after = time_to_add(edit estimator, 600_001, 800_000, steady_message)
  is_within(3, "200,000 messages once some are distant", before, after)
    and estimator.epoch == 0
    and estimator.to_local(60_000_000_000_000) == span(59_987_999_000_000, 60_000_001_000_000)
    and estimator.drift_ppb() == span(-200_000, 5026)
}

// The 20,000th message takes no time.
fn in_any_order() -> Bool {
  in_order = List.filled_by(60_000, i => i + 1)
  interleaved = List.filled_by(60_000, i => i / 2 + i % 2 * 30_000 + 1)
  var shuffled = copy in_order, rng = random.new(1), times = List<Int>()
  rng.shuffle(edit shuffled)
  quick = one_way(20_000 * period, 20_000 * period)
  for rounds in [in_order, interleaved, shuffled] {
    var estimator = polled_once(64)
    times.push(time_to_add(edit estimator, 0, rounds.size - 1, i => {
      if rounds[i] == 20_000 { quick } else { steady_message(rounds[i]) }
    }))

    is_right = estimator.epoch == 0
      and estimator.to_local(2_001_000_000_000) == span(2_000_598_800_000, 2_001_000_005_249)
      and estimator.drift_ppb() == span(-200_000, 5334)
    if not is_right { return false }
  }

  is_within(10, "60,000 interleaved messages", times[0], times[1])
    and is_within(10, "60,000 shuffled messages", times[0], times[2])
}

// The crystal ages by 1 ppm in two months, so every message is a corner of the hull.
fn aging_message(round: Int) -> OneWay {
  remote_sent = round * 1000 * period
  one_way(remote_sent, remote_sent + millisecond + round.pow(2))
}

fn the_crystal_ages() -> Bool {
  var estimator = polled_once(1)
  times = List.filled_by(5, part => {
    time_to_add(edit estimator, 10_000 * part + 1, 10_000 * (part + 1), aging_message)
  })

  _ = estimator.add(Exchange {
    local_sent: 5_000_102_100_100_001,
    remote_received: 5_000_100_000_000_000,
    remote_sent: 5_000_100_000_000_000,
    local_received: 5_000_102_501_100_001,
  })

  // If the time grew in proportion to the epoch, the last part would take nine times the first.
  is_within(3, "the last 10,000 messages of an aging crystal", times[0], times[4])
    and estimator.epoch == 0
    and estimator.drift_ppb() == span(-4401, 5029)
}

// The last poll makes every message old.
fn polling_resumes() -> Bool {
  var estimator = polled_once(250)
  messages = time_to_add(edit estimator, 1, 200_000, steady_message)
  polls = cpu_time(() => {
    for round in 1..=250 {
      _ = estimator.add(poll((200_000 + 10 * round) * period, out: millisecond, back: millisecond))
    }
  })

  is_within(1, "250 polls after 200,000 messages", messages, polls)
    and estimator.epoch == 0
    and estimator.to_local(20_260_000_000_000) == span(20_259_998_949_012, 20_260_001_050_988)
    and estimator.drift_ppb() == span(-5099, 5099)
}

fn main() -> u8 {
  results = [
    passes("some grow distant", cpu_limit, some_grow_distant),
    passes("in any order", cpu_limit, in_any_order),
    passes("the crystal ages", cpu_limit, the_crystal_ages),
    passes("polling resumes", cpu_limit, polling_resumes),
  ]

  if results.has(false) { 1 } else { 0 }
}
