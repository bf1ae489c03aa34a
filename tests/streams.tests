// Runs long streams of one-way messages with a wander limit. It compares them with an estimator
// that keeps every one, which gets each as an exchange whose request left too early to matter.
import clock_drift { Estimator, Exchange, Options, max_timestamp }
import random
import ../support/shorthand { one_way, poll, span, tenth }

const period = 1000

// A message from the peer, which is a reply if it has the time when a request was sent.
data Message { remote: Int, local_sent: Int?, local_received: Int }

data Pair { sparing: Estimator, keeping: Estimator }

fn Pair.new(options: Options) -> Pair {
  keeping = Estimator.new(Options { ..options, history: Int.max_value() })
  Pair { sparing: Estimator.new(options), keeping }
}

fn Pair.add(edit self, message: Message) {
  Message { remote, local_sent, local_received } = message
  exchange = Exchange {
    local_sent: local_sent else -max_timestamp,
    remote_received: remote,
    remote_sent: remote,
    local_received,
  }

  outcome = if local_sent is none {
    @sparing.add_one_way(one_way(remote, local_received))
  } else {
    @sparing.add(exchange)
  }

  expect outcome == :same_epoch and @keeping.add(exchange) == :same_epoch
}

fn Pair.expect_same_at(self, remote: Int) {
  expect @sparing.to_local(remote) == @keeping.to_local(remote)
  expect @sparing.rates() == @keeping.rates() and @sparing.drift_ppb() == @keeping.drift_ppb()
}

fn random_options(edit rng: random.Rng, history: Int) -> Options {
  Options {
    local_tick: rng.below(2),
    remote_tick: rng.below(2),
    max_drift_ppm: [none, some(1_000_000)][rng.below(2)],
    max_wander_ppb: 1_000_000_000 >> rng.below(12),
    history,
  }
}

// The rate jumps about between 1 and 1 + the limit. One message in so many is a reply.
fn random_stream(edit rng: random.Rng, options: Options, count: Int, polls: Int) -> List<Message> {
  most_gain = period * options.max_wander_ppb / 1_000_000_000
  longest_delay = [1, 30, 3000][rng.below(3)]
  var local = 0, gain = 0
  List.filled_by(count, round => {
    if rng.below(100) == 0 { gain = rng.below(most_gain + 1) }
    local += period + gain
    Message {
      remote: round * period,
      local_sent: if round % polls == 0 { local - rng.below(longest_delay) } else { none },
      local_received: local + rng.below(longest_delay),
    }
  })
}

test "dropping one-way messages changes no answer about a time that isn't old" (seed: u32) {
  var rng = random.new(seed)
  options = random_options(edit rng, 1 + rng.below(4))
  polls = [7, 60, 200][rng.below(3)]
  var pair = Pair.new(options)
  for round, message in random_stream(edit rng, options, 700, polls) {
    pair.add(message)
    if round % 10 == 0 {
      exact_from = (round / polls - options.history + 1) * polls * period
      pair.expect_same_at(exact_from + rng.below((options.history + 1) * polls * period))
    }
  }
}

test "a long stream can come in any order" (seed: u32) {
  var rng = random.new(seed)
  options = random_options(edit rng, 64)
  var messages = random_stream(edit rng, options, 500, 100), pair = Pair.new(options)
  match rng.below(3) {
    0 => messages.reverse()
    1 => messages.sort_by(message => message.local_sent is not none)
    else => rng.shuffle(edit messages)
  }

  for message in messages { pair.add(message) }
  for _ in 0..30 { pair.expect_same_at(rng.below(600 * period) - 50 * period) }
}

// With a history of 1, a time can only be distant once 1000 later messages have come.
test "distant messages still count in full toward the rates and later times" {
  set_time_limit(120s)
  var rng = random.new(each(0..12))
  options = random_options(edit rng, 1)
  var pair = Pair.new(options)
  for round, message in random_stream(edit rng, options, 4000, 3500) {
    pair.add(message)
    if round % 20 == 0 {
      exact_from = if round < 3500 { max(round - 999, 0) } else { 3500 }
      pair.expect_same_at(exact_from * period + rng.below(1200 * period))

      past = rng.below(round * period + 1)
      if pair.sparing.to_local(past) is some(wide) {
        expect pair.keeping.to_local(past) is some(narrow)
          and wide.low <= narrow.low
          and narrow.high <= wide.high
      }
    }
  }
}

// With a history of 2 and these polls, the latest distant time is sometimes before the latest old
// one, and sometimes after it.
test "with polls between them, distant messages count in full at later times" {
  set_time_limit(120s)
  var rng = random.new(each(0..4))
  options = random_options(edit rng, 2)
  var pair = Pair.new(options)
  for round, message in random_stream(edit rng, options, 4500, 1400) {
    pair.add(message)
    if round % 20 == 0 {
      exact_from = max(round - 1999, (round / 1400 - 1) * 1400)
      pair.expect_same_at(exact_from * period + rng.below((2200 * period) >> rng.below(12)))
    }
  }
}

// The clocks are so far apart that at one end, the paths get further from 0 than any timestamp can.
test "one-way messages limit answers at the ends of time as replies do" (seed: u32) {
  var rng = random.new(seed)
  options = random_options(edit rng, 64)
  scale = max_timestamp / (4000 * period)
  shift = [-1, 1][rng.below(2)] * (max_timestamp / 10 + rng.below(max_timestamp / 2))
  var pair = Pair.new(options)
  for message in random_stream(edit rng, options, 150, 100) {
    pair.add(Message {
      remote: message.remote * scale,
      local_sent: message.local_sent.map(local => local * scale + shift),
      local_received: message.local_received * scale + shift,
    })
  }

  for side in [-1, 1] {
    pair.expect_same_at(side * (max_timestamp - rng.below(max_timestamp / 2)))
  }
}

const short_history = Options { ..tenth, history: 3 }

// With no delay, every message limits a path.
fn prompt(round: Int, is_reply: Bool) -> Message {
  time = round * period
  Message { remote: time, local_sent: if is_reply { time } else { none }, local_received: time }
}

test "while polls come, no time is distant until enough later messages have" {
  var pair = Pair.new(short_history)
  for round in 0..9000 {
    pair.add(prompt(round, round % 3000 == 0))
    if round % 50 == 0 { pair.expect_same_at(max(round - 2999, 0) * period) }
  }

  for round in 6000..9000 by 50 { pair.expect_same_at(round * period) }
}

test "with no polls, the points stay few, and exchanges at distant times still count" {
  var estimator = Estimator.new(short_history)
  for round in 0..20_000 {
    time = round * period
    if round == 500 { _ = estimator.add(poll(time)) }
    expect estimator.add_one_way(one_way(time, time + 1)) == :same_epoch
    expect estimator.point_count() < 4200
  }

  expect estimator.to_local(500 * period) == span(500 * period, 500 * period)
  expect estimator.add(poll(period)) == :same_epoch
  expect estimator.to_local(period) == span(period, period)

  // This request fits the other exchanges, but not the first message.
  expect estimator.add(poll(0, offset: 2)) == :new_epoch
}

// The last 1000 times the history are kept, with up to 1000 more that don't make a group yet. The
// rest are the exchanges' points, a few corners, and one batch.
test "however the polls are spaced, the points level off" (seed: u32) {
  var rng = random.new(seed)
  options = Options { ..tenth, history: 2 + rng.below(3) }
  longest_gap = 1000 * options.history * [1, 1, 3][rng.below(3)]
  var estimator = Estimator.new(options), next_poll = 0
  for round in 0..4000 * options.history {
    time = round * period
    if round == next_poll {
      expect estimator.add(poll(time)) == :same_epoch
      next_poll += longest_gap - rng.below(longest_gap / 2)
    } else {
      expect estimator.add_one_way(one_way(time, time)) == :same_epoch
    }

    expect estimator.point_count() <= 1000 * (options.history + 1) + 100
  }
}
