// Makes one kind of run at two sizes, of which the larger has dozens of times as many messages, and
// compares their times for a call.
import clock_drift { Estimator, OneWay, Options }
import random
import ./shorthand { poll }
import ./timing { cpu_time, is_within, passes }

// This is so long that two million delays can follow a parabola, and still keep to the wander
// limit.
const period = 1_000_000_000_000

// No job needs much over 20 s, so this only stops one that has already failed.
const cpu_limit = 60s

// Logarithms and the processor's caches make the larger run's messages up to 1.5 times as slow, and
// its conversions, which are at random times, up to 3.5 times.
const most = Costs { polls: 4, message: 4, conversion: 10 }

// On each of these, most messages limit a path, and so are kept until they're distant. If the local
// clock is speeding up, they're all corners of the hull, and so are kept after that too.
pub type Link = steady | noisy | slowing | speeding

pub type Order = in_order | reversed | interleaved | shuffled

// Polling may resume before the last fifth of the messages, for long enough to make the rest old.
// Slow polls leave a use for all the corners of those, and quick ones for none.
pub type Polls = once | resume_slow | resume_quick

pub data Run {
  link: Link,
  order: Order = :in_order,
  polls: Polls = :once,
  messages: Int,
  history: Int,
}

// The mean times for one of the last fifth of the messages, and for a conversion after them. The
// time for the polls is shared among all the messages.
data Costs { polls: Int, message: Int, conversion: Int }

// Every message takes at least this long, apart from quick polls.
const latency = 100 * period

fn Run.delay(self, round: Int, edit rng: random.Rng) -> Int {
  match @link {
    :steady => 0
    :noisy => rng.below(period / 100_000)
    :slowing => @messages.pow(2) - round.pow(2)
    :speeding => round.pow(2)
  }
}

fn Run.rounds(self, edit rng: random.Rng) -> List<Int> {
  var rounds = List.filled_by(@messages, round => round)
  match @order {
    :in_order => {}
    :reversed => rounds.reverse()
    :interleaved => rounds.sort_by(round => round % (@messages / 2))
    :shuffled => rng.shuffle(edit rounds)
  }

  rounds
}

fn Run.resume_polling(self, edit estimator: Estimator, last: OneWay) {
  (out, back) = match @polls {
    :once => return
    :resume_slow => (latency, last.local_received - last.remote_sent + period / 100_000)
    :resume_quick => (0, 0)
  }

  for after in 1..=@history {
    _ = estimator.add(poll(last.remote_sent + after, out: out, back: back))
  }
}

fn Run.costs(self) -> Costs {
  var rng = random.new(1)
  messages = @rounds(edit rng).map(round => OneWay {
    remote_sent: round * period,
    local_received: round * period + latency + @delay(round, edit rng),
  })

  options = Options { max_drift_ppm: 200, max_wander_ppb: 5000, history: @history }
  var estimator = Estimator.new(options)
  _ = estimator.add(poll(-@messages * period, out: latency, back: latency))

  timed = @messages / 5
  for message in messages[..@messages - timed] { _ = estimator.add_one_way(message) }
  polling = cpu_time(() => @resume_polling(edit estimator, messages[@messages - timed - 1]))
  adding = cpu_time(() => {
    for message in messages.last_items(timed) { _ = estimator.add_one_way(message) }
  })

  converting = cpu_time(() => {
    for _ in 0..1000 {
      if estimator.to_local(rng.below(@messages * period)) is none { panic("there was a poll") }
    }
  })

  if estimator.epoch > 0 { panic("no delay is negative") }
  Costs { polls: polling / @messages, message: adding / timed, conversion: converting / 1000 }
}

pub fn stays_quick(small: Run, large: Run) -> Bool {
  passes("{large}", cpu_limit, () => {
    usual = small.costs()
    costs = large.costs()
    (small.polls == :once or is_within(most.polls, "{large}, polls", usual.polls, costs.polls))
      and is_within(most.message, "{large}, a message", usual.message, costs.message)
      and is_within(most.conversion, "{large}, a conversion", usual.conversion, costs.conversion)
  })
}
