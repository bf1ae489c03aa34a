// Compares the package with a model that keeps every message, and tries every line that could be
// the highest, the lowest, the steepest or the flattest. It only suits small numbers.
import clock_drift { Estimator, Exchange, Interval, OneWay, Options, Outcome }
import random

data Message { remote: Int, local: Int, is_request: Bool }

// The line local = (rise * remote + base) / run.
data Line { rise: Int, run: Int, base: Int }

data Model { options: Options, messages: List<Message> = [] }

// These stand in for infinity. No two small messages are joined by a slope like this, and only such
// a slope takes a line that far.
const steep = 1_000_000
const far = 100_000

// How long after it was sent the line says that a message arrived, times the line's run.
fn Line.delay(self, message: Message) -> Int {
  difference = @rise * message.remote + @base - message.local * @run
  if message.is_request { difference } else { -difference }
}

fn line_through(message: Message, rise: Int, run: Int) -> Line {
  Line { rise, run, base: message.local * run - rise * message.remote }
}

// An extreme line touches two messages, or touches one and has an extreme slope.
fn Model.extreme_lines(self) -> List<Line> {
  (least, most, run) = match @options.max_drift_ppm {
    some(ppm) => (1_000_000 - ppm, 1_000_000 + ppm, 1_000_000)
    none => (0, steep, 1)
  }

  var lines = List<Line>()
  for a in @messages {
    lines.push(line_through(a, least, run))
    lines.push(line_through(a, most, run))
    for b in @messages {
      if a.remote < b.remote {
        lines.push(line_through(a, b.local - a.local, b.remote - a.remote))
      }
    }
  }

  lines.filter(line => {
    least * line.run <= line.rise * run <= most * line.run
      and @messages.all(message => line.delay(message) >= 0)
  })
}

// Keeps the message, and forgets all the others if no line fits them along with it.
fn Model.add_message(edit self, message: Message) -> Bool {
  @messages.push(message)
  fits = not @extreme_lines().is_empty()
  if not fits { @messages = [message] }
  fits
}

fn Model.add(edit self, exchange: Exchange) -> Outcome {
  Exchange { local_sent, remote_received, remote_sent, local_received } = exchange
  request = Message {
    remote: remote_received + @options.remote_tick,
    local: local_sent,
    is_request: true,
  }

  reply = Message {
    remote: remote_sent,
    local: local_received + @options.local_tick,
    is_request: false,
  }

  if local_sent - local_received > @options.local_tick
      or remote_received - remote_sent > @options.remote_tick {
    @messages = [reply]
    return :new_epoch
  }

  request_fits = @add_message(request)
  reply_fits = @add_message(reply)
  if request_fits and reply_fits { :same_epoch } else { :new_epoch }
}

fn Model.add_one_way(edit self, message: OneWay) -> Outcome {
  local = message.local_received + @options.local_tick
  fits = @add_message(Message { remote: message.remote_sent, local, is_request: false })
  if fits { :same_epoch } else { :new_epoch }
}

// The local times from one remote time to another.
fn Model.span(self, lines: [Line], from: Int, to: Int) -> Interval? {
  if not @messages.any(message => message.is_request) { return none }
  low = try lines.map(line => (line.rise * from + line.base).floor_div(line.run)).min()
  high = try lines.map(line => (line.rise * to + line.base).ceil_div(line.run)).max()
  if -far < low and high < far { Interval { low, high } } else { none }
}

// A message limits the lines if they can pivot on it. If there's just one slope, one request and
// one reply are enough.
fn Model.limiting_count(self, lines: [Line]) -> Int {
  if not has_two_slopes(lines) {
    return Set.of(@messages.map(message => message.is_request)).size
  }

  Set.of(@messages).count(message => has_two_slopes(lines.filter(line => line.delay(message) == 0)))
}

fn has_two_slopes(lines: [Line]) -> Bool {
  lines.any(line => line.rise * lines[0].run != lines[0].rise * line.run)
}

fn add_to_both(edit estimator: Estimator, edit model: Model, exchange: Exchange) {
  epoch = estimator.epoch
  outcome = model.add(exchange)
  expect estimator.add(exchange) == outcome
  expect estimator.epoch == epoch + if outcome == :new_epoch { 1 } else { 0 }
  expect_same(estimator, model, [exchange.remote_received, exchange.remote_sent])
}

fn add_one_way_to_both(edit estimator: Estimator, edit model: Model, message: OneWay) {
  epoch = estimator.epoch
  outcome = model.add_one_way(message)
  expect estimator.add_one_way(message) == outcome
  expect estimator.epoch == epoch + if outcome == :new_epoch { 1 } else { 0 }
  expect_same(estimator, model, [message.remote_sent])
}

fn expect_same(estimator: Estimator, model: Model, asked: [Int]) {
  lines = model.extreme_lines()
  expect estimator.point_count() == model.limiting_count(lines)

  rates = estimator.rates()
  expect lines.map(line => line.rise * rates.low.remote - rates.low.local * line.run).min() == 0
  if rates.high is some(high) {
    expect lines.map(line => line.rise * high.remote - high.local * line.run).max() == 0
    ppb = lines.map(line => ((line.rise - line.run) * 1_000_000_000, line.run))
    expect estimator.drift_ppb()?.low == ppb.map(((gain, run)) => gain.floor_div(run)).min()
    expect estimator.drift_ppb()?.high == ppb.map(((gain, run)) => gain.ceil_div(run)).max()
  } else {
    expect lines.any(line => line.rise == steep) and estimator.drift_ppb() is none
  }

  for remote in [-50, -3, 0, 1, 2, 7, 50] + asked {
    reading = model.span(lines, remote, remote + model.options.remote_tick)
    expect estimator.to_local(remote) == reading

    instant = model.span(lines, remote, remote)
    offset = instant.map(span => Interval { low: span.low - remote, high: span.high - remote })
    expect estimator.offset_at(remote) == offset
  }
}

fn any_options() -> Options {
  Options {
    local_tick: each(0, 1),
    remote_tick: each(0, 2),
    max_drift_ppm: each(none, some(0), some(250_000)),
  }
}

type Small = Int where -8 <= it <= 8
type Exchanges = List<(Small, Small, Small, Small)> where it.size <= 12

test "any timestamps give the model's answers" (exchanges: Exchanges) {
  options = any_options()
  var estimator = Estimator.new(options), model = Model { options }
  for (local_sent, remote_received, remote_sent, local_received) in exchanges {
    exchange = Exchange { local_sent, remote_received, remote_sent, local_received }
    add_to_both(edit estimator, edit model, exchange)
  }
}

// Timestamps that are drawn at random seldom make a long epoch, so these are delayed least in the
// middle, which makes large hulls. They come in any order, and a few arrive before they're sent.
test "long epochs give the model's answers" (seed: u32) {
  var rng = random.new(seed)
  options = Options {
    local_tick: rng.below(2),
    remote_tick: rng.below(2),
    max_drift_ppm: if rng.below(2) == 0 { none } else { 900_000 },
  }

  var estimator = Estimator.new(options), model = Model { options }
  for _ in 0..16 {
    remote = rng.below(61) - 30
    held = rng.below(3)
    delay = remote * remote / 40 + if rng.below(12) == 0 { -8 } else { 4 }
    add_to_both(edit estimator, edit model, Exchange {
      local_sent: remote - delay - rng.below(3),
      remote_received: remote,
      remote_sent: remote + held,
      local_received: remote + held + max(delay, 8) + rng.below(3),
    })
  }
}

// Small numbers make ties, which is where a hull is likeliest to go wrong.
test "every three exchanges in a tiny world give the model's answers" {
  options = Options { local_tick: 0, remote_tick: 0 }
  var estimator = Estimator.new(options), model = Model { options }
  for _ in 0..3 {
    remote = each(0..3)
    (local_sent, local_received) = each((0, 0), (0, 1), (0, 2), (1, 1), (1, 2), (2, 2))
    exchange = Exchange { local_sent, remote_received: remote, remote_sent: remote, local_received }
    add_to_both(edit estimator, edit model, exchange)
  }
}

// Most of these are one-way messages, which come in any order. A few arrive before they're sent.
test "any mix with one-way messages gives the model's answers" (seed: u32) {
  var rng = random.new(seed)
  options = Options {
    local_tick: rng.below(2),
    remote_tick: rng.below(3),
    max_drift_ppm: [none, none, some(0), some(250_000)][rng.below(4)],
  }

  reach = [2, 30][rng.below(2)]
  var estimator = Estimator.new(options), model = Model { options }
  for _ in 0..20 {
    remote = rng.below(2 * reach + 1) - reach
    local = remote + remote * remote / 40 + rng.below(3) - if rng.below(12) == 0 { 8 } else { 0 }
    if rng.below(4) == 0 {
      add_to_both(edit estimator, edit model, Exchange {
        local_sent: remote - rng.below(3),
        remote_received: remote,
        remote_sent: remote,
        local_received: local,
      })
    } else {
      message = OneWay { remote_sent: remote, local_received: local }
      add_one_way_to_both(edit estimator, edit model, message)
    }
  }
}
