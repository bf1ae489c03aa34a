// The promise about a whole run, in terms of what really happened to the messages. This file is
// only here for its proofs.

import ./clock_drift { Estimator, Exchange, Interval, Options }
import ./fit/geometry { Line }

// Two steady clocks. An instant is a true remote time, counted in parts that can be as fine as you
// like.
pub spec data Clocks { line: Line, parts: Int }

pub spec data Instant { count: Int }

pub spec data Trip { sent: Instant, received: Instant, answered: Instant, returned: Instant }

spec fn Clocks.is_remote_within(self, instant: Instant, low: Int, high: Int) -> Bool {
  low * @parts <= instant.count <= high * @parts
}

spec fn Clocks.is_local_within(self, instant: Instant, low: Int, high: Int) -> Bool {
  scale = @line.run * @parts
  low * scale <= @line.rise * instant.count + @line.base * @parts <= high * scale
}

// No delay is negative, no clock's readings go back, and each is at most a tick behind the truth.
spec fn Clocks.recorded(self, trip: Trip, exchange: Exchange, options: Options) -> Bool {
  Exchange { local_sent, remote_received, remote_sent, local_received } = exchange
  trip.sent.count <= trip.received.count
    and trip.answered.count <= trip.returned.count
    and local_sent <= local_received
    and remote_received <= remote_sent
    and @is_local_within(trip.sent, local_sent, local_sent + options.local_tick)
    and @is_remote_within(trip.received, remote_received, remote_received + options.remote_tick)
    and @is_remote_within(trip.answered, remote_sent, remote_sent + options.remote_tick)
    and @is_local_within(trip.returned, local_received, local_received + options.local_tick)
}

// If both clocks run steadily, no jump is reported, and the true local time is in the interval.
pub fn convert_after(
  options: Options,
  exchanges: [Exchange],
  remote: Int,
  clocks: ProofOnly<Clocks>,
  trips: ProofOnly<List<Trip>>,
) -> (Int, Interval?) {
  proved require clocks.parts > 0 and options.permits(clocks.line)
  proved require trips.size == exchanges.size
  proved require every i, exchange in exchanges { clocks.recorded(trips[i], exchange, options) }
  claim if succeeds { result.0 == 0 }
  claim if succeeds and result.1 is some(local) {
    every now: Instant {
      if clocks.is_remote_within(now, remote, remote + options.remote_tick) {
        clocks.is_local_within(now, local.low, local.high)
      }
    }
  }

  var estimator = Estimator.new(options)
  for i, exchange in exchanges {
    invariant estimator.considers(clocks.line)

    proof recorded_exchange_fits(clocks, trips[i], exchange, options)
    _ = estimator.add(exchange)
  }

  (estimator.epoch, estimator.to_local(remote))
}

proof fn recorded_exchange_fits(clocks: Clocks, trip: Trip, exchange: Exchange, options: Options) {
  require clocks.parts > 0, options.permits(clocks.line), clocks.recorded(trip, exchange, options)
  claim exchange.fits(clocks.line, options)

  // Local time never runs backward, so it's no earlier when the request arrives than when it left.
  latest_arrival = exchange.remote_received + options.remote_tick
  mul_monotonic(trip.sent.count, latest_arrival * clocks.parts, clocks.line.rise)
}
