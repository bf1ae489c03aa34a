// The promises about a whole run, in terms of what really happened to the messages. This file is
// only here for its proofs.

import ./clock_drift { Estimator, Exchange, Interval, Options, RateRange }
import ./fit/geometry { Line }

// Two steady clocks. An instant is a true remote time, counted in parts that can be as fine as you
// like.
pub spec data Clocks { line: Line, parts: Int }

pub spec data Instant { count: Int }

pub spec data Trip { sent: Instant, received: Instant, answered: Instant, returned: Instant }

// All that an estimator says about one remote time.
pub data Answers {
  epoch: Int,
  local: Interval?,
  offset: Interval?,
  rates: RateRange,
  drift: Interval?,
}

// If both clocks run steadily from the start, no jump is reported, and every range holds the truth.
pub fn steady_from_the_start(
  options: Options,
  exchanges: [Exchange],
  remote: Int,
  clocks: ProofOnly<Clocks>,
  trips: ProofOnly<List<Trip>>,
) -> Answers {
  proved require clocks.recorded_all(trips, exchanges, options)
  claim succeeds == (are_in_range(exchanges) and clock_drift.is_in_range(remote))
  claim if succeeds {
    result.epoch == 0 and clocks.are_within(result, remote, options)
  }

  proof recorded_exchanges_fit(clocks, trips, exchanges, options)
  var estimator = Estimator.new(options)
  add_all(edit estimator, exchanges)
  ask(estimator, remote)
}

// Whatever an estimator has seen before, steady clocks begin at most one more epoch. Once they
// have, every range holds the truth again.
pub fn steady_again(
  before: Estimator,
  exchanges: [Exchange],
  remote: Int,
  clocks: ProofOnly<Clocks>,
  trips: ProofOnly<List<Trip>>,
) -> Answers {
  proved require clocks.recorded_all(trips, exchanges, before.options)
  claim succeeds == (are_in_range(exchanges) and clock_drift.is_in_range(remote))
  claim if succeeds {
    result.epoch == before.epoch
      or (result.epoch == before.epoch + 1 and clocks.are_within(result, remote, before.options))
  }

  proof recorded_exchanges_fit(clocks, trips, exchanges, before.options)
  var estimator = copy before
  add_all(edit estimator, exchanges)
  ask(estimator, remote)
}

// A jump may come during the exchange that reveals it, so that its request was timed by the old
// clocks. If the new ones then run steadily, no other jump is reported, and every range holds the
// truth. Returns none if that exchange reveals nothing, which leaves it to steady_again.
pub fn steady_after_a_split_exchange(
  before: Estimator,
  split: Exchange,
  exchanges: [Exchange],
  remote: Int,
  old_clocks: ProofOnly<Clocks>,
  clocks: ProofOnly<Clocks>,
  split_trip: ProofOnly<Trip>,
  trips: ProofOnly<List<Trip>>,
) -> Answers? {
  proved require old_clocks.parts > 0 and before.considers(old_clocks.line)
  proved require old_clocks.recorded_request(split_trip, split, before.options)
  proved require clocks.recorded_reply(split_trip, split, before.options)
  proved require clocks.recorded_all(trips, exchanges, before.options)
  claim if succeeds and result is some(answers) {
    answers.epoch == before.epoch + 1 and clocks.are_within(answers, remote, before.options)
  }

  proof recorded_request_fits(old_clocks, split_trip, split, before.options)
  proof recorded_reply_fits(clocks, split_trip, split, before.options)
  proof recorded_exchanges_fit(clocks, trips, exchanges, before.options)
  var estimator = copy before
  if estimator.add(split) == :same_epoch { return none }
  add_all(edit estimator, exchanges)
  ask(estimator, remote)
}

fn add_all(edit estimator: Estimator, exchanges: [Exchange]) {
  spec before = old estimator

  claim succeeds == are_in_range(exchanges)
  claim estimator.options == before.options
  claim if succeeds { follows(before, exchanges, estimator) }

  for i, exchange in exchanges {
    invariant estimator.options == before.options and are_in_range(exchanges[..i])
    invariant follows(before, exchanges[..i], estimator)

    _ = estimator.add(exchange)
  }
}

// What some exchanges do to an estimator.
spec fn follows(before: Estimator, exchanges: [Exchange], after: Estimator) -> Bool {
  after.epoch >= before.epoch and every line: Line {
    fits = every exchange in exchanges { exchange.fits(line, before.options) }

    // Within an epoch, it's as if they had all been kept.
    if after.epoch == before.epoch {
      after.considers(line) == (before.considers(line) and fits)
    } else if fits and before.options.permits(line) {
      after.epoch == before.epoch + 1 and after.considers(line) and not before.considers(line)
    } else {
      true
    }
  }
}

fn ask(estimator: Estimator, remote: Int) -> Answers {
  claim succeeds == clock_drift.is_in_range(remote)
  claim if succeeds { result.epoch == estimator.epoch }
  claim if succeeds {
    every clocks: Clocks {
      if clocks.parts > 0 and estimator.considers(clocks.line) {
        clocks.are_within(result, remote, estimator.options)
      }
    }
  } by {
    if result.local is some(local) {
      line_is_within(clocks, remote, remote + estimator.options.remote_tick, local.low, local.high)
    }

    if result.offset is some(offset) {
      line_is_within(clocks, remote, remote, remote + offset.low, remote + offset.high)
    }
  }

  Answers {
    epoch: estimator.epoch,
    local: estimator.to_local(remote),
    offset: estimator.offset_at(remote),
    rates: estimator.rates(),
    drift: estimator.drift_ppb(),
  }
}

spec fn are_in_range(exchanges: [Exchange]) -> Bool {
  every exchange in exchanges { exchange.is_in_range() }
}

// Whether the true local time, offset, rate and drift are in the ranges that were given.
spec fn Clocks.are_within(self, answers: Answers, remote: Int, options: Options) -> Bool {
  Line { rise, run, .. } = @line
  (if answers.local is some(local) {
    @maps_into(remote, remote + options.remote_tick, local.low, local.high)
  })
    and (if answers.offset is some(offset) {
      @maps_into(remote, remote, remote + offset.low, remote + offset.high)
    })
    and answers.rates.low.local * run <= rise * answers.rates.low.remote
    and (if answers.rates.high is some(high) { rise * high.remote <= high.local * run })
    and if answers.drift is some(drift) {
      drift.low * run <= (rise - run) * 1_000_000_000 <= drift.high * run
    }
}

// Whether the local time is in low..=high at every instant when the remote time is in from..=to.
spec fn Clocks.maps_into(self, from: Int, to: Int, low: Int, high: Int) -> Bool {
  every now: Instant {
    if @is_remote_within(now, from, to) { @is_local_within(now, low, high) }
  }
}

spec fn Clocks.is_remote_within(self, instant: Instant, low: Int, high: Int) -> Bool {
  low * @parts <= instant.count <= high * @parts
}

spec fn Clocks.is_local_within(self, instant: Instant, low: Int, high: Int) -> Bool {
  scale = @line.run * @parts
  low * scale <= @line.rise * instant.count + @line.base * @parts <= high * scale
}

// Whether these clocks keep to the options, and timed all of the exchanges.
spec fn Clocks.recorded_all(self, trips: [Trip], exchanges: [Exchange], options: Options) -> Bool {
  @parts > 0
    and options.permits(@line)
    and trips.size == exchanges.size
    and every i, exchange in exchanges { @recorded(trips[i], exchange, options) }
}

// No delay is negative, no clock's readings go back, and each is at most a tick behind the truth.
spec fn Clocks.recorded(self, trip: Trip, exchange: Exchange, options: Options) -> Bool {
  exchange.local_sent <= exchange.local_received
    and exchange.remote_received <= exchange.remote_sent
    and @recorded_request(trip, exchange, options)
    and @recorded_reply(trip, exchange, options)
}

spec fn Clocks.recorded_request(self, trip: Trip, exchange: Exchange, options: Options) -> Bool {
  Exchange { local_sent, remote_received, .. } = exchange
  trip.sent.count <= trip.received.count
    and @is_local_within(trip.sent, local_sent, local_sent + options.local_tick)
    and @is_remote_within(trip.received, remote_received, remote_received + options.remote_tick)
}

spec fn Clocks.recorded_reply(self, trip: Trip, exchange: Exchange, options: Options) -> Bool {
  Exchange { remote_sent, local_received, .. } = exchange
  trip.answered.count <= trip.returned.count
    and @is_remote_within(trip.answered, remote_sent, remote_sent + options.remote_tick)
    and @is_local_within(trip.returned, local_received, local_received + options.local_tick)
}

proof fn recorded_exchanges_fit(
  clocks: Clocks,
  trips: [Trip],
  exchanges: [Exchange],
  options: Options,
) {
  require clocks.recorded_all(trips, exchanges, options)
  claim every i, exchange in exchanges { exchange.fits(clocks.line, options) } by {
    recorded_request_fits(clocks, trips[i], exchange, options)
    recorded_reply_fits(clocks, trips[i], exchange, options)
  }
}

proof fn recorded_request_fits(clocks: Clocks, trip: Trip, exchange: Exchange, options: Options) {
  require clocks.parts > 0, options.permits(clocks.line)
  require clocks.recorded_request(trip, exchange, options)
  claim exchange.request_fits(clocks.line, options)

  // Local time never runs backward, so it's no earlier when the request arrives than when it left.
  latest_arrival = exchange.remote_received + options.remote_tick
  mul_monotonic(trip.sent.count, latest_arrival * clocks.parts, clocks.line.rise)
}

proof fn recorded_reply_fits(clocks: Clocks, trip: Trip, exchange: Exchange, options: Options) {
  require clocks.parts > 0, options.permits(clocks.line)
  require clocks.recorded_reply(trip, exchange, options)
  claim exchange.reply_fits(clocks.line, options)

  mul_monotonic(exchange.remote_sent * clocks.parts, trip.returned.count, clocks.line.rise)
}

// A rising line is between its heights at two whole times, at every instant between them.
proof fn line_is_within(clocks: Clocks, from: Int, to: Int, low: Int, high: Int) {
  require clocks.parts > 0, clocks.line.rise >= 0
  require clocks.line.is_over(from, low), clocks.line.is_under(to, high)
  claim clocks.maps_into(from, to, low, high)

  Line { rise, run, base } = clocks.line
  mul_monotonic(low * run, rise * from + base, clocks.parts)
  mul_monotonic(rise * to + base, high * run, clocks.parts)
  prove every now: Instant {
    if clocks.is_remote_within(now, from, to) { clocks.is_local_within(now, low, high) }
  } by {
    mul_monotonic(from * clocks.parts, now.count, rise)
    mul_monotonic(now.count, to * clocks.parts, rise)
  }
}
