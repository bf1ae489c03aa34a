// Compares the package with a model of wandering paths that keeps every message. The model tries
// each slowest and fastest rate that could matter, and follows the local times that a path can
// reach from one message to the next. It only suits small numbers.
import clock_drift { Estimator, Exchange, Interval, OneWay, Options }
import random

// The model counts local time in these parts of a unit. With small numbers, a path that can get
// past a whole time can do so by at least one part.
const parts = 1_000_000_000_000

// These stand in for infinity, as they do in the model of lines.
const steep = 1_000_000
const far = 100_000

const million = 1_000_000
const billion = 1_000_000_000

// What an exchange does, in order of how soon it stops fitting.
type Verdict = fits | begins_with_reply | begins_with_both

data Message { remote: Int, local: Int, is_request: Bool }

// The rates from slowest / run to fastest / run, in parts for each unit of remote time.
data Band { slowest: i128, fastest: i128, run: i128 }

fn request_of(exchange: Exchange, options: Options) -> Message {
  remote = exchange.remote_received + options.remote_tick
  Message { remote, local: exchange.local_sent * parts, is_request: true }
}

fn reply_of(exchange: Exchange, options: Options) -> Message {
  local = (exchange.local_received + options.local_tick) * parts
  Message { remote: exchange.remote_sent, local, is_request: false }
}

fn message_of(one_way: OneWay, options: Options) -> Message {
  local = (one_way.local_received + options.local_tick) * parts
  Message { remote: one_way.remote_sent, local, is_request: false }
}

fn messages_of(exchange: Exchange, options: Options) -> List<Message> {
  [request_of(exchange, options), reply_of(exchange, options)]
}

// Whether a path with rates in the band gives no message a negative delay. They're sorted by time.
fn Band.fits(self, messages: [Message]) -> Bool {
  var low = -i128.max_value() / 2, high = i128.max_value() / 2, now = -far
  for message in messages {
    low += @slowest * (message.remote - now)
    high += @fastest * (message.remote - now)
    now = message.remote
    local = message.local * @run
    if message.is_request { low = max(low, local) } else { high = min(high, local) }
    if low > high { return false }
  }

  true
}

// An extreme band has an end at a limit on drift, or at the slope between a request and a reply.
fn fitting_bands(messages: [Message], options: Options) -> List<Band> {
  (least, most) = match options.max_drift_ppm {
    some(ppm) => (million - ppm, million + ppm)
    none => (0, steep * million)
  }

  var ends: List<(Int, Int)> = [(least * (parts / million), 1), (most * (parts / million), 1)]
  for a in messages {
    for b in messages {
      if a.remote < b.remote and a.is_request != b.is_request {
        ends.push((b.local - a.local, b.remote - a.remote))
      }
    }
  }

  sorted = messages.sorted_by(message => message.remote)
  factor = billion + options.max_wander_ppb
  var bands = List<Band>()
  for (rise, remote) in ends {
    for scale in [billion, factor] {
      run = i128(remote) * scale
      slowest = max(i128(rise) * billion, run * least * (parts / million))
      fastest = min(i128(rise) * factor, run * most * (parts / million))
      band = Band { slowest, fastest, run }
      if slowest <= fastest and band.fits(sorted) { bands.push(band) }
    }
  }

  bands
}

data Model {
  options: Options,
  messages: List<Message> = [],

  // The epoch's exchanges whose requests count.
  exchanges: List<Exchange> = [],

  // Those of the messages that came one way.
  one_way: List<Message> = [],
}

fn Model.is_old(self, remote: Int) -> Bool {
  @exchanges.count(exchange => exchange.remote_received > remote) >= @options.history
}

fn Model.has_aged(self, exchange: Exchange) -> Bool {
  @is_old(exchange.remote_received) or @is_old(exchange.remote_sent)
}

// What the exchanges and one-way messages that aren't old would give alone.
fn Model.recent(self) -> Model {
  exchanges = @exchanges.filter(exchange => not @has_aged(exchange))
  one_way = @one_way.filter(message => not @is_old(message.remote))
  messages = exchanges.flat_map(exchange => messages_of(exchange, @options)) + one_way
  Model { options: @options, messages, exchanges, one_way }
}

fn Model.allows(self, more: [Message]) -> Bool {
  not fitting_bands(@messages + more, @options).is_empty()
}

fn Model.verdict(self, exchange: Exchange) -> Verdict {
  if exchange.local_sent - exchange.local_received > @options.local_tick
      or exchange.remote_received - exchange.remote_sent > @options.remote_tick {
    return :begins_with_reply
  }

  both = messages_of(exchange, @options)
  if @allows(both) { return :fits }
  if not @allows(both[..1]) and Model { options: @options }.allows(both) {
    :begins_with_both
  } else {
    :begins_with_reply
  }
}

// An old exchange may be judged by anything from the recent exchanges to all of them.
fn Model.permits(self, exchange: Exchange, verdict: Verdict) -> Bool {
  harshest = @verdict(exchange)
  mildest = if @has_aged(exchange) { @recent().verdict(exchange) } else { harshest }
  Int(mildest) <= Int(verdict) <= Int(harshest)
}

fn Model.add(edit self, exchange: Exchange, verdict: Verdict) {
  if verdict != :fits { self = Model { options: @options } }
  if verdict == :begins_with_reply {
    @messages.push(reply_of(exchange, @options))
  } else if not @has_aged(exchange) {
    @messages.append(messages_of(exchange, @options))
    @exchanges.push(exchange)
  }
}

// The number of different messages that are left, once the old ones that rule out no path are gone.
// They go one at a time, since two can imply each other if there's only one rate.
fn Model.most_points(self) -> Int {
  var left = Set.of(@messages).keys()
  for message in @messages {
    if not @is_old(message.remote) { continue }
    others = Model { options: @options, messages: left.filter(other => other != message) }
    local = message.local / parts
    is_limiting = if message.is_request {
      others.can_be_under(message.remote, local)
    } else {
      others.can_be_over(message.remote, local)
    }

    if not is_limiting { left = others.messages }
  }

  // Until it's old, a one-way message may be kept beside a reply with the same timestamps.
  replies = @exchanges.map(exchange => reply_of(exchange, @options))
  left.size + Set.of(@one_way).count(twin => replies.has(twin) and not @is_old(twin.remote))
}

fn Model.can_be_over(self, remote: Int, local: Int) -> Bool {
  @allows([Message { remote, local: local * parts + 1, is_request: true }])
}

fn Model.can_be_under(self, remote: Int, local: Int) -> Bool {
  @allows([Message { remote, local: local * parts - 1, is_request: false }])
}

// Whether an answer has all the local times from one remote time to another.
fn Model.is_covered_by(self, answer: Interval?, from: Int, to: Int) -> Bool {
  local = answer else return true
  not @can_be_under(from, local.low) and not @can_be_over(to, local.high)
}

// Whether neither end could move in by 1, and the answer is only none if there's no limit.
fn Model.fills(self, answer: Interval?, from: Int, to: Int) -> Bool {
  local = answer else return @can_be_under(from, -far) or @can_be_over(to, far)
  @can_be_under(from, local.low + 1) and @can_be_over(to, local.high - 1)
}

fn expect_rates(estimator: Estimator, model: Model) {
  bands = fitting_bands(model.messages, model.options)
  rates = estimator.rates()
  low = rates.low
  expect bands.map(band => band.slowest * low.remote - band.run * parts * low.local).min() == 0
  if rates.high is some(high) {
    expect bands.map(band => band.fastest * high.remote - band.run * parts * high.local).max() == 0
    ppb = bands.map(band => {
      unit = band.run * (parts / billion)
      (Int(band.slowest.floor_div(unit)), -Int((-band.fastest).floor_div(unit)))
    })

    expect estimator.drift_ppb()?.low == ppb.map(((slowest, _)) => slowest - billion).min()
    expect estimator.drift_ppb()?.high == ppb.map(((_, fastest)) => fastest - billion).max()
  } else {
    expect bands.any(band => band.fastest == band.run * parts * steep)
    expect estimator.drift_ppb() is none
  }
}

fn expect_answers(estimator: Estimator, model: Model, remote: Int) {
  offset = estimator.offset_at(remote)
  instant = offset.map(span => Interval { low: span.low + remote, high: span.high + remote })
  reading = estimator.to_local(remote)
  for (answer, to) in [(instant, remote), (reading, remote + model.options.remote_tick)] {
    expect model.is_covered_by(answer, remote, to)
    if model.is_old(remote) {
      expect model.recent().fills(answer, remote, to)
    } else {
      expect model.fills(answer, remote, to)
    }
  }
}

fn add_to_both(edit estimator: Estimator, edit model: Model, exchange: Exchange, asked: [Int]) {
  epoch = estimator.epoch
  outcome = estimator.add(exchange)
  verdict: Verdict = match outcome {
    :same_epoch => :fits
    :new_epoch => if estimator.point_count() == 1 { :begins_with_reply } else { :begins_with_both }
  }

  expect model.permits(exchange, verdict)
  model.add(exchange, verdict)
  expect estimator.epoch == epoch + if outcome == :new_epoch { 1 } else { 0 }
  expect_same(estimator, model, asked)
}

fn add_one_way_to_both(
  edit estimator: Estimator,
  edit model: Model,
  one_way: OneWay,
  asked: [Int],
) {
  epoch = estimator.epoch
  message = message_of(one_way, model.options)
  if estimator.add_one_way(one_way) == :new_epoch {
    expect not model.allows([message]) and estimator.epoch == epoch + 1
    model = Model { options: model.options, messages: [message], one_way: [message] }
  } else if model.is_old(message.remote) {
    expect model.recent().allows([message]) and estimator.epoch == epoch
  } else {
    expect model.allows([message]) and estimator.epoch == epoch
    model.messages.push(message)
    model.one_way.push(message)
  }

  expect_same(estimator, model, asked)
}

fn expect_same(estimator: Estimator, model: Model, asked: [Int]) {
  expect estimator.point_count() <= model.most_points()
  expect_rates(estimator, model)
  for remote in asked { expect_answers(estimator, model, remote) }
}

fn random_options(edit rng: random.Rng) -> Options {
  Options {
    local_tick: rng.below(2),
    remote_tick: rng.below(3),
    max_drift_ppm: [none, none, none, some(0), some(250_000), some(million)][rng.below(6)],
    max_wander_ppb: [million, 100 * million, 500 * million, billion][rng.below(4)],
    history: [1, 2, 3, 5, 64][rng.below(5)],
  }
}

type Small = Int where -8 <= it <= 8
type Exchanges = List<(Small, Small, Small, Small)> where it.size <= 12

test "any timestamps give the model's answers" (exchanges: Exchanges, seed: u32) {
  var rng = random.new(seed)
  options = random_options(edit rng)
  var estimator = Estimator.new(options), model = Model { options }
  for (local_sent, remote_received, remote_sent, local_received) in exchanges {
    exchange = Exchange { local_sent, remote_received, remote_sent, local_received }
    add_to_both(edit estimator, edit model, exchange, [-50, 0, 1, 50, remote_received, remote_sent])
  }
}

// These exchanges are close to a path that bends once, by more or less than the limit. They come
// roughly in order, and a few arrive before they're sent.
test "long epochs give the model's answers" (seed: u32) {
  var rng = random.new(seed)
  options = random_options(edit rng)
  bend = rng.below(9) - 4
  spread = [2, 8, 30][rng.below(3)]
  var estimator = Estimator.new(options), model = Model { options }
  for round in 0..16 {
    remote = 5 * round - 40 + rng.below(spread)
    local = remote + max(remote, 0) * bend / 10
    held = rng.below(4) - min(options.remote_tick, 1)
    exchange = Exchange {
      local_sent: local - rng.below(5) + if rng.below(12) == 0 { 4 } else { 0 },
      remote_received: remote,
      remote_sent: remote + held,
      local_received: local + max(held, 0) + rng.below(5),
    }

    asked = [rng.below(121) - 60, remote + rng.below(21) - 15]
    add_to_both(edit estimator, edit model, exchange, asked)
  }
}

// Small numbers make ties.
test "every three exchanges in a tiny world give the model's answers" {
  options = Options {
    local_tick: 0,
    remote_tick: 0,
    max_wander_ppb: billion,
    history: each(1, 2, 3),
  }

  var estimator = Estimator.new(options), model = Model { options }
  for _ in 0..3 {
    remote = each(0..3)
    (local_sent, local_received) = each((0, 0), (0, 1), (1, 1), (1, 3), (3, 3))
    exchange = Exchange { local_sent, remote_received: remote, remote_sent: remote, local_received }
    add_to_both(edit estimator, edit model, exchange, [0, 1, 2, 3])
  }
}

// As in the long epochs above, but some or most of the replies come with no request.
test "any mix with one-way messages gives the model's answers" (seed: u32) {
  var rng = random.new(seed)
  options = random_options(edit rng)
  bend = rng.below(9) - 4
  step = [0, 1, 4][rng.below(3)]
  spread = [2, 8, 30][rng.below(3)]
  polls = [2, 5][rng.below(2)]
  var estimator = Estimator.new(options), model = Model { options }
  for round in 0..20 {
    remote = step * (round - 10) + rng.below(spread)
    local = remote + max(remote, 0) * bend / 10
    local_received = local + rng.below(5) - if rng.below(12) == 0 { 4 } else { 0 }
    asked = [rng.below(121) - 60, remote + rng.below(21) - 15]
    if rng.below(polls) == 0 {
      local_sent = local - rng.below(5)
      exchange = Exchange {
        local_sent,
        remote_received: remote,
        remote_sent: remote,
        local_received,
      }

      add_to_both(edit estimator, edit model, exchange, asked)
    } else {
      one_way = OneWay { remote_sent: remote, local_received }
      add_one_way_to_both(edit estimator, edit model, one_way, asked)
    }
  }
}
