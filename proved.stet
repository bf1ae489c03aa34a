// The promises about a whole run, in terms of what really happened to the messages. This file is
// only here for its proofs. It has those for a wander limit of 0, and its part has the rest.

part proved_wander

import ./clock_drift { Estimator, Exchange, Interval, OneWay, Options, RateRange }
import ./fit/geometry { Coordinate, Line, max_coordinate }
import ./fit/path { Pace, Path }

// Two steady clocks. An instant is a true remote time, counted in parts that can be as fine as you
// like.
pub spec data Clocks { line: Line, parts: Int }

pub spec data Instant { count: Int }

// A one-way message has only the last two of these events.
pub spec data Trip { sent: Instant, received: Instant, answered: Instant, returned: Instant }

// What can be added to an estimator. A run has any mix of these, in any order.
pub type Input = exchange(Exchange) | one_way(OneWay)

// All that an estimator says about one remote time.
pub data Answers {
  epoch: Int,
  local: Interval?,
  offset: Interval?,
  rates: RateRange,
  drift: Interval?,
}

// If both clocks run steadily from the start, no jump is reported, and every range holds the truth.
pub fn steady_from_the_start(
  options: Options,
  inputs: [Input],
  remote: Int,
  clocks: ProofOnly<Clocks>,
  trips: ProofOnly<List<Trip>>,
) -> Answers {
  proved require options.is_straight() and clocks.recorded_all(trips, inputs, options)
  claim succeeds == (are_in_range(inputs) and clock_drift.is_in_range(remote))
  claim if succeeds {
    result.epoch == 0 and clocks.are_within(result, remote, options)
  }

  proof recorded_inputs_fit(clocks, trips, inputs, options)
  var estimator = Estimator.new(options)
  add_all(edit estimator, inputs)
  ask(estimator, remote)
}

// Whatever an estimator has seen before, steady clocks begin at most one more epoch. Once they
// have, every range holds the truth again.
pub fn steady_again(
  before: Estimator,
  inputs: [Input],
  remote: Int,
  clocks: ProofOnly<Clocks>,
  trips: ProofOnly<List<Trip>>,
) -> Answers {
  proved require before.options.is_straight()
  proved require clocks.recorded_all(trips, inputs, before.options)
  claim succeeds == (are_in_range(inputs) and clock_drift.is_in_range(remote))
  claim if succeeds {
    result.epoch == before.epoch
      or (result.epoch == before.epoch + 1 and clocks.are_within(result, remote, before.options))
  }

  proof recorded_inputs_fit(clocks, trips, inputs, before.options)
  var estimator = copy before
  add_all(edit estimator, inputs)
  ask(estimator, remote)
}

// A jump may come during the exchange that reveals it, so that its request was timed by the old
// clocks. If the new ones then run steadily, no other jump is reported, and every range holds the
// truth. Returns none if that exchange reveals nothing, which leaves it to steady_again.
pub fn steady_after_a_split_exchange(
  before: Estimator,
  split: Exchange,
  inputs: [Input],
  remote: Int,
  old_clocks: ProofOnly<Clocks>,
  clocks: ProofOnly<Clocks>,
  split_trip: ProofOnly<Trip>,
  trips: ProofOnly<List<Trip>>,
) -> Answers? {
  proved require old_clocks.parts > 0 and before.considers(old_clocks.line)
  proved require old_clocks.recorded_request(split_trip, split, before.options)
  proved require clocks.recorded_reply(split_trip, reply_of(split), before.options)
  proved require clocks.recorded_all(trips, inputs, before.options)
  claim if split.is_in_range() and are_in_range(inputs) and clock_drift.is_in_range(remote) {
    succeeds
  }

  claim if succeeds {
    (result is none)
      == any line: Line { before.considers(line) and split.fits(line, before.options) }
  }

  claim if succeeds and result is some(answers) {
    answers.epoch == before.epoch + 1 and clocks.are_within(answers, remote, before.options)
  }

  proof recorded_request_fits(old_clocks, split_trip, split, before.options)
  proof recorded_reply_fits(clocks, split_trip, reply_of(split), before.options)
  proof recorded_inputs_fit(clocks, trips, inputs, before.options)
  var estimator = copy before
  if estimator.add(split) == :same_epoch { return none }
  add_all(edit estimator, inputs)
  ask(estimator, remote)
}

// The rest promise an answer. They're about inputs that go into one epoch, from any clocks. A
// reply there may be a one-way message.

// A reading from between a request's arrival and a reply's departure is always converted, to a time
// between that request's departure and that reply's arrival. It has an offset too.
pub fn between_two_messages(
  before: Estimator,
  inputs: [Input],
  first: Exchange,
  last: OneWay,
  remote: Int,
) -> Answers {
  spec options = before.options

  proved require before.options.is_straight()
    and has_exchange(inputs, first)
    and has_reply(inputs, last)
  proved require first.remote_received + options.remote_tick <= remote
  proved require remote + options.remote_tick <= last.remote_sent
  claim succeeds == are_in_range(inputs)
  claim if succeeds and result.epoch == before.epoch { result.offset is not none }
  claim if succeeds and result.epoch == before.epoch { result.local is not none }
  claim if succeeds and result.epoch == before.epoch and result.local is some(local) {
    first.local_sent <= local.low and local.high <= last.local_received + options.local_tick
  }

  var estimator = copy before
  add_all(edit estimator, inputs)
  prove every line: Line {
    if estimator.epoch == before.epoch and estimator.considers(line) {
      line.is_over(remote, first.local_sent)
        and line.is_under(remote + options.remote_tick, last.local_received + options.local_tick)
        and line.is_over(remote, remote + Int.min_value())
        and line.is_under(remote, remote + Int.max_value())
        and line.is_over(remote, Int.min_value())
        and line.is_under(remote + options.remote_tick, Int.max_value())
        and line.run > 0
    }
  } by {
    arrival = first.remote_received + options.remote_tick
    latest = last.local_received + options.local_tick
    rises(line, arrival, first.local_sent, remote, remote + Int.min_value())
    rises(line, arrival, first.local_sent, remote, Int.min_value())
    rises(line, remote + options.remote_tick, Int.max_value(), last.remote_sent, latest)
    rises(line, remote, remote + Int.max_value(), last.remote_sent, latest)
  }

  ask(estimator, remote)
}

// A request and a later reply give a drift, unless they'd allow a rate of over 9 billion.
pub fn drift_from_two_messages(
  before: Estimator,
  inputs: [Input],
  first: Exchange,
  last: OneWay,
) -> Answers {
  spec shortest_remote = last.remote_sent - first.remote_received - before.options.remote_tick
  spec longest_local = last.local_received + before.options.local_tick - first.local_sent

  proved require before.options.is_straight()
    and has_exchange(inputs, first)
    and has_reply(inputs, last)
  proved require shortest_remote > 0 and longest_local <= 9_000_000_000 * shortest_remote
  claim succeeds == are_in_range(inputs)
  claim if succeeds and result.epoch == before.epoch {
    result.drift is not none and result.rates.high is not none
  }

  var estimator = copy before
  add_all(edit estimator, inputs)
  prove every line: Line {
    if estimator.epoch == before.epoch and estimator.considers(line) {
      0 <= line.rise <= 9_000_000_000 * line.run
    }
  } by {
    prove line.rise * shortest_remote <= longest_local * line.run

    // The rate is at most the longest local span over the shortest remote one, which is limited.
    mul_monotonic(longest_local, 9_000_000_000 * shortest_remote, line.run)
  }

  ask(estimator, 0)
}

// With a limit on drift, one exchange gives a drift, and converts any reading within 10^18 of it.
pub fn with_a_drift_limit(
  before: Estimator,
  inputs: [Input],
  exchange: Exchange,
  remote: Int,
) -> Answers {
  spec near = 1_000_000_000_000_000_000

  proved require before.options.is_straight()
  proved require before.options.max_drift_ppm is not none and has_exchange(inputs, exchange)
  proved require exchange.remote_received - near <= remote <= exchange.remote_sent + near
  claim succeeds == (are_in_range(inputs) and clock_drift.is_in_range(remote))
  claim if succeeds and result.epoch == before.epoch {
    result.local is not none and result.drift is not none
  }

  var estimator = copy before
  add_all(edit estimator, inputs)
  prove every line: Line {
    if estimator.epoch == before.epoch and estimator.considers(line) {
      line.is_over(remote, -7 * near)
        and line.is_under(remote + before.options.remote_tick, 7 * near)
    }
  } by {
    prove 0 <= line.rise <= 2 * line.run and exchange.fits(line, before.options)
    mul_monotonic(
      exchange.remote_received + before.options.remote_tick - remote,
      11 * near / 10,
      line.rise,
    )
    mul_monotonic(
      remote + before.options.remote_tick - exchange.remote_sent,
      11 * near / 10,
      line.rise,
    )
  }

  ask(estimator, remote)
}

fn add_all(edit estimator: Estimator, inputs: [Input]) {
  spec before = old estimator

  claim succeeds == are_in_range(inputs)
  claim estimator.options == before.options
  claim if succeeds and before.options.is_straight() { follows(before, inputs, estimator) }

  for input in inputs { add_input(edit estimator, input) }
}

fn add_input(edit estimator: Estimator, input: Input) {
  _ = match input {
    :exchange(exchange) => estimator.add(exchange)
    :one_way(message) => estimator.add_one_way(message)
  }
}

// What some inputs do to an estimator.
spec fn follows(before: Estimator, inputs: [Input], after: Estimator) -> Bool {
  after.epoch >= before.epoch and every line: Line {
    fits = every input in inputs { input.fits(line, before.options) }

    // Within an epoch, it's as if they had all been kept.
    if after.epoch == before.epoch {
      after.considers(line) == (before.considers(line) and fits)
    } else if fits and before.options.permits(line) {
      after.epoch == before.epoch + 1 and after.considers(line) and not before.considers(line)
    } else {
      true
    }
  }
}

fn ask(estimator: Estimator, remote: Int) -> Answers {
  claim succeeds == clock_drift.is_in_range(remote)
  claim if succeeds {
    result.epoch == estimator.epoch
      and result.local == estimator.to_local(remote)
      and result.offset == estimator.offset_at(remote)
      and result.drift == estimator.drift_ppb()
  }

  claim if succeeds {
    every clocks: Clocks {
      if clocks.parts > 0 and estimator.considers(clocks.line) {
        clocks.are_within(result, remote, estimator.options)
      }
    }
  } by {
    if result.local is some(local) {
      line_is_within(clocks, remote, remote + estimator.options.remote_tick, local.low, local.high)
    }

    // An offset is the same, for a span of one instant.
    if result.offset is some(offset) {
      line_is_within(clocks, remote, remote, remote + offset.low, remote + offset.high)
    }
  }

  Answers {
    epoch: estimator.epoch,
    local: estimator.to_local(remote),
    offset: estimator.offset_at(remote),
    rates: estimator.rates(),
    drift: estimator.drift_ppb(),
  }
}

spec fn are_in_range(inputs: [Input]) -> Bool {
  every input in inputs { input.is_in_range() }
}

spec fn Input.is_in_range(self) -> Bool {
  match self {
    :exchange(exchange) => exchange.is_in_range()
    :one_way(message) => message.is_in_range()
  }
}

spec fn Input.fits(self, line: Line, options: Options) -> Bool {
  match self {
    :exchange(exchange) => exchange.fits(line, options)
    :one_way(message) => message.fits(line, options)
  }
}

// The message that came from the peer.
spec fn Input.reply(self) -> OneWay {
  match self {
    :exchange(exchange) => reply_of(exchange)
    :one_way(message) => message
  }
}

spec fn reply_of(exchange: Exchange) -> OneWay {
  OneWay { remote_sent: exchange.remote_sent, local_received: exchange.local_received }
}

spec fn has_exchange(inputs: [Input], exchange: Exchange) -> Bool {
  inputs.has(:exchange(exchange))
}

spec fn has_reply(inputs: [Input], reply: OneWay) -> Bool {
  any input in inputs { input.reply() == reply }
}

// Whether the true local time, offset, rate and drift are in the ranges that were given.
spec fn Clocks.are_within(self, answers: Answers, remote: Int, options: Options) -> Bool {
  Line { rise, run, .. } = @line
  (if answers.local is some(local) {
    @maps_into(remote, remote + options.remote_tick, local.low, local.high)
  })
    and (if answers.offset is some(offset) {
      @maps_into(remote, remote, remote + offset.low, remote + offset.high)
    })
    and answers.rates.low.local * run <= rise * answers.rates.low.remote
    and (if answers.rates.high is some(high) { rise * high.remote <= high.local * run })
    and if answers.drift is some(drift) {
      drift.low * run <= (rise - run) * 1_000_000_000 <= drift.high * run
    }
}

// Whether the local time is in low..=high at every instant when the remote time is in from..=to.
spec fn Clocks.maps_into(self, from: Int, to: Int, low: Int, high: Int) -> Bool {
  every now: Instant {
    if @is_remote_within(now, from, to) { @is_local_within(now, low, high) }
  }
}

spec fn Clocks.is_remote_within(self, instant: Instant, low: Int, high: Int) -> Bool {
  low * @parts <= instant.count <= high * @parts
}

spec fn Clocks.is_local_within(self, instant: Instant, low: Int, high: Int) -> Bool {
  scale = @line.run * @parts
  low * scale <= @line.rise * instant.count + @line.base * @parts <= high * scale
}

// Whether these clocks keep to the options, and timed all of the inputs.
spec fn Clocks.recorded_all(self, trips: [Trip], inputs: [Input], options: Options) -> Bool {
  @parts > 0
    and options.permits(@line)
    and trips.size == inputs.size
    and every i, input in inputs { @recorded(trips[i], input, options) }
}

// The trip's events came in order, and each reading is at most a tick behind the truth.
spec fn Clocks.recorded(self, trip: Trip, input: Input, options: Options) -> Bool {
  @recorded_reply(trip, input.reply(), options)
    and if input is :exchange(exchange) {
      @recorded_request(trip, exchange, options) and trip.received.count <= trip.answered.count
    }
}

spec fn Clocks.recorded_request(self, trip: Trip, exchange: Exchange, options: Options) -> Bool {
  Exchange { local_sent, remote_received, .. } = exchange
  trip.sent.count <= trip.received.count
    and @is_local_within(trip.sent, local_sent, local_sent + options.local_tick)
    and @is_remote_within(trip.received, remote_received, remote_received + options.remote_tick)
}

spec fn Clocks.recorded_reply(self, trip: Trip, reply: OneWay, options: Options) -> Bool {
  OneWay { remote_sent, local_received } = reply
  trip.answered.count <= trip.returned.count
    and @is_remote_within(trip.answered, remote_sent, remote_sent + options.remote_tick)
    and @is_local_within(trip.returned, local_received, local_received + options.local_tick)
}

proof fn recorded_inputs_fit(clocks: Clocks, trips: [Trip], inputs: [Input], options: Options) {
  require clocks.recorded_all(trips, inputs, options)
  claim every i, input in inputs { input.fits(clocks.line, options) } by {
    // Its reply fits.
    recorded_reply_fits(clocks, trips[i], input.reply(), options)

    // So does any request, and since the events were in order, no reading went back by over a tick.
    if input is :exchange(exchange) { recorded_request_fits(clocks, trips[i], exchange, options) }
  }
}

proof fn recorded_request_fits(clocks: Clocks, trip: Trip, exchange: Exchange, options: Options) {
  require clocks.parts > 0, options.permits(clocks.line)
  require clocks.recorded_request(trip, exchange, options)
  claim exchange.request_fits(clocks.line, options)

  // Local time never runs backward, so it's no earlier when the request arrives than when it left.
  latest_arrival = exchange.remote_received + options.remote_tick
  mul_monotonic(trip.sent.count, latest_arrival * clocks.parts, clocks.line.rise)
}

proof fn recorded_reply_fits(clocks: Clocks, trip: Trip, reply: OneWay, options: Options) {
  require clocks.parts > 0, options.permits(clocks.line)
  require clocks.recorded_reply(trip, reply, options)
  claim reply.fits(clocks.line, options)
}

// A rising line is between its heights at two whole times, at every instant between them.
proof fn line_is_within(clocks: Clocks, from: Int, to: Int, low: Int, high: Int) {
  require clocks.parts > 0, clocks.line.rise >= 0
  require clocks.line.is_over(from, low), clocks.line.is_under(to, high)
  claim clocks.maps_into(from, to, low, high)
}

// What a rising line does at one point settles what it does at another that's to the right and
// lower.
proof fn rises(line: Line, left: Int, upper: Int, right: Int, lower: Int) {
  require line.run > 0, line.rise >= 0, left <= right, lower <= upper
  claim if line.is_over(left, upper) { line.is_over(right, lower) }
  claim if line.is_under(right, lower) { line.is_under(left, upper) }
}
