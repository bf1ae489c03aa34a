// Estimates the offset and drift between a local clock and a remote one, from the timestamps of
// round trips between them, and of one-way messages from the remote side.
//
// A message can't arrive before it's sent. So if local time is drawn against remote time, each
// request is a floor that the true line is on or over, and each reply is a ceiling that it's on or
// under. So is each one-way message. An Estimator keeps just the points that still limit the line,
// and answers with ranges that cover every line that fits. If the rate may wander, it does the same
// for paths that can bend.
//
// The public calls are Estimator's new, add, add_one_way, to_local, offset_at, rates, drift_ppb and
// point_count, in that order. They turn timestamps into points, and fit/fit.stet does the rest.

pub module

must only panic explicitly

import ./fit/fit { Fit, Limits }
import ./fit/geometry { Point, Slope, SlopeRange }
import ./fit/history
import ./fit/messages { Request, Verdict }
import ./fit/path as paths

// The limits on timestamps and ticks keep every comparison exact in 128 bits. In nanoseconds since
// 1970, this one is in the year 2112.
pub const max_timestamp = 4_500_000_000_000_000_000

const million = 1_000_000
const billion = 1_000_000_000

pub type Tick = Int where 0 <= it <= 100_000_000_000_000_000
pub type PartsPerMillion = Int where 0 <= it <= million
pub type PartsPerBillion = Int where 0 <= it <= billion
pub type HistoryLength = history.HistoryLength  // From 1 up.

type Timestamp = Int where -max_timestamp <= it <= max_timestamp

// The four timestamps of a round trip, which NTP calls t1 to t4.
pub data Exchange { local_sent: Int, remote_received: Int, remote_sent: Int, local_received: Int }

// The two timestamps of a message that the peer sent without being asked.
pub data OneWay { remote_sent: Int, local_received: Int }

pub data Options {
  // A reading of t means that the clock's true time is from t to t + tick. A tick of 0 says that
  // its readings are exact.
  local_tick: Tick = 1,
  remote_tick: Tick = 1,

  // The most that the local clock can gain or lose against the remote one, if they count in the
  // same unit. With a limit, one exchange is enough to convert times and to notice a jump.
  max_drift_ppm: PartsPerMillion? = none,

  // How much more the fastest rate in an epoch can be than the slowest. With 0, the rate is fixed.
  max_wander_ppb: PartsPerBillion = 0,

  // A remote time is old once this many of the epoch's requests have a later arrival timestamp.
  // With a wander limit, an answer about an old time may be wider than it has to be, and an
  // exchange that's old when it's added is ignored unless it shows a jump. An answer may also be
  // wider once 1,000 times this many later one-way messages have come.
  history: HistoryLength = 64,
}

// The numbers from low to high, including both.
pub data Interval { low: Int, high: Int }

// An exact fraction, which says that the local clock advances by `local` while the remote one
// advances by `remote`. It needn't be in its lowest terms.
pub data Rate { local: Int, remote: Int }

// The rates from low to high, including both. If high is none, there's no upper limit yet.
pub data RateRange { low: Rate, high: Rate? }

pub type Outcome = same_epoch | new_epoch

// A timestamp is further from 0 than max_timestamp.
pub data OutOfRange { timestamp: Int }

OutOfRange is Shown {
  fn text(self) -> Text {
    "the timestamp {@timestamp} is further from 0 than {max_timestamp}"
  }
}

pub type Estimator {
  pub readonly options: Options,
  fit: Fit,

  // The number of jumps that have been noticed.
  pub readonly epoch: Int,
}
  claim @fit.is_straight() == @options.is_straight() and @fit.is_consistent()
  claim every line: Line {
    if @considers(line) { @options.permits(line) }
  }

pub fn Estimator.new(options: Options = Options {}) -> Estimator {
  claim result.epoch == 0 and result.options == options
  claim if options.is_straight() {
    every line: Line { result.considers(line) == options.permits(line) }
  }

  claim if not options.is_straight() {
    every path: Path { result.considers_path(path) == options.permits_path(path) }
  }

  Estimator { options, fit: Fit.new(options.limits()), epoch: 0 }
}

// Takes in a round trip, and says whether it showed that a clock has jumped. Exchanges of one epoch
// may come in any order. When an epoch begins, drop any other messages that are in flight.
pub fn Estimator.add(edit self, exchange: Exchange) -> Outcome fails OutOfRange {
  // A new epoch keeps the request if that showed the jump, and doesn't contradict the reply.
  spec keeps_request = not (old self).explains_request(exchange) and any line: Line {
    (old @options).permits(line) and exchange.fits(line, old @options)
  }

  spec request_fitted_a_path = any path: Path {
    (old self).considers_path(path) and exchange.request_fits_path(path, old @options)
  }

  claim never panics except [too_many_epochs]
  claim terminates
  claim succeeds == exchange.is_in_range()
  claim if fails { identical(self, old self) }
  claim @options == old @options
  claim if succeeds {
    @epoch == old @epoch + if result == :new_epoch { 1 } else { 0 }
  }

  // Within an epoch, the lines that are ruled out are just those that the exchange contradicts.
  claim if succeeds {
    every line: Line {
      (result == :same_epoch and @considers(line))
        == ((old self).considers(line) and exchange.fits(line, @options))
    }
  }

  // Some line is always left. So by the claim above, if none fits, a new epoch begins.
  claim if @options.is_straight() {
    any line: Line { @considers(line) }
  } by {
    @fit.reaches_its_rates()
  }

  // A new epoch's lines are limited by nothing but this exchange, or its reply.
  claim if @options.is_straight() and succeeds and result == :new_epoch {
    every line: Line {
      @considers(line)
        == (@options.permits(line)
          and if keeps_request {
            exchange.fits(line, @options)
          } else {
            exchange.reply_fits(line, @options)
          })
    }
  }

  // With a wander limit, an exchange that a path fits begins no epoch, and doesn't rule it out.
  claim if succeeds {
    every path: Path {
      if (old self).considers_path(path) and exchange.fits_path(path, @options) {
        result == :same_epoch and @considers_path(path)
      }
    }
  }

  // A new epoch's paths are limited by nothing but this exchange, and only by its reply if its
  // request fitted an old path.
  claim if not @options.is_straight() and succeeds and result == :new_epoch {
    every path: Path {
      if @options.permits_path(path)
          and exchange.reply_fits_path(path, @options)
          and (exchange.request_fits_path(path, @options) or request_fitted_a_path) {
        @considers_path(path)
      }
    }
  }

  local_sent = checked(exchange.local_sent)
  remote_received = checked(exchange.remote_received)
  remote_sent = checked(exchange.remote_sent)
  local_received = checked(exchange.local_received)

  // Each message is given the longest delay that its readings allow.
  floor = Point { x: remote_received + @options.remote_tick, y: local_sent }
  request = Request { floor, arrival: remote_received }
  reply = Point { x: remote_sent, y: local_received + @options.local_tick }

  // A steady clock's readings can go back by up to a tick, if they aren't all rounded alike.
  ran_forward = local_sent <= local_received + @options.local_tick
    and remote_received <= remote_sent + @options.remote_tick

  verdict = if ran_forward { @fit.add_exchange(request, reply) } else { Verdict.ceiling_misfit }
  if verdict == :fits { return :same_epoch }

  // The jump may have come between the two messages, so the request is only kept if it's what
  // showed the jump.
  kept_request = if verdict == :floor_misfit { some(request) } else { none }
  begin_epoch(edit @fit, edit @epoch, @options, kept_request, reply)
  :new_epoch
}

// Takes in a one-way message from the peer, which counts as a reply does, and says whether it
// showed that a clock has jumped. It can't show a jump that makes messages look later, such as a
// restart of the peer. It may come in any order among the epoch's exchanges and other messages.
pub fn Estimator.add_one_way(edit self, message: OneWay) -> Outcome fails OutOfRange {
  claim never panics except [too_many_epochs]
  claim terminates
  claim succeeds == message.is_in_range()
  claim if fails { identical(self, old self) }
  claim @options == old @options
  claim if succeeds {
    @epoch == old @epoch + if result == :new_epoch { 1 } else { 0 }
  }

  // Within an epoch, the lines that are ruled out are just those that the message contradicts.
  claim if succeeds {
    every line: Line {
      (result == :same_epoch and @considers(line))
        == ((old self).considers(line) and message.fits(line, @options))
    }
  }

  // Some line is always left. So by the claim above, if none fits, a new epoch begins.
  claim if @options.is_straight() {
    any line: Line { @considers(line) }
  } by {
    @fit.reaches_its_rates()
  }

  // A new epoch's lines are limited by this message, and by nothing else.
  claim if @options.is_straight() and succeeds and result == :new_epoch {
    every line: Line {
      @considers(line) == (@options.permits(line) and message.fits(line, @options))
    }
  }

  // With a wander limit, a message that a path fits begins no epoch, and doesn't rule it out.
  claim if succeeds {
    every path: Path {
      if (old self).considers_path(path) and message.fits_path(path, @options) {
        result == :same_epoch and @considers_path(path)
      }
    }
  }

  // A new epoch's paths are limited by nothing but this message.
  claim if not @options.is_straight() and succeeds and result == :new_epoch {
    every path: Path {
      if @options.permits_path(path) and message.fits_path(path, @options) { @considers_path(path) }
    }
  }

  remote_sent = checked(message.remote_sent)
  local_received = checked(message.local_received)
  ceiling = Point { x: remote_sent, y: local_received + @options.local_tick }
  if @fit.add_one_way(ceiling) == :fits { return :same_epoch }

  begin_epoch(edit @fit, edit @epoch, @options, none, ceiling)
  :new_epoch
}

// The local times at which the remote clock can have shown this reading. Returns none until this
// epoch's exchanges limit them on both sides, to times that fit in an Int.
pub fn Estimator.to_local(self, remote: Int) -> Interval? fails OutOfRange {
  claim never panics
  claim succeeds == is_in_range(remote)
  claim if succeeds and result is some(local) {
    every line: Line {
      if @considers(line) {
        line.is_over(remote, local.low) and line.is_under(remote + @options.remote_tick, local.high)
      }
    }
  }

  // Neither end could be moved in by 1.
  claim if @options.is_straight() and succeeds and result is some(local) {
    (any line: Line { @considers(line) and not line.is_over(remote, local.low + 1) })
      and any line: Line {
        @considers(line) and not line.is_under(remote + @options.remote_tick, local.high - 1)
      }
  }

  // There's an answer unless some line puts the reading beyond an Int.
  claim if @options.is_straight() and succeeds {
    (result is none) == any line: Line {
      @considers(line)
        and not (line.is_over(remote, Int.min_value())
          and line.is_under(remote + @options.remote_tick, Int.max_value()))
    }
  }

  claim if succeeds and result is some(local) {
    every path: Path {
      if @considers_path(path) {
        path.is_over(remote, local.low) and path.is_under(remote + @options.remote_tick, local.high)
      }
    }
  }

  reading = checked(remote)
  low = try @fit.lowest_at(reading)
  high = try @fit.highest_at(reading + @options.remote_tick)

  // The ends are in order, so if one is beyond an Int, some line is too.
  prove every line: Line {
    if @considers(line) { line.run > 0 and low <= high }
  } by {
    mul_nonnegative(line.rise, @options.remote_tick)
  }

  interval(low, high)
}

// What local time minus remote time can be, at the instant when the remote time is exactly this.
// Returns none for the same reasons as to_local.
pub fn Estimator.offset_at(self, remote: Int) -> Interval? fails OutOfRange {
  claim never panics
  claim succeeds == is_in_range(remote)
  claim if succeeds and result is some(offset) {
    every line: Line {
      if @considers(line) {
        line.is_over(remote, remote + offset.low) and line.is_under(remote, remote + offset.high)
      }
    }
  }

  claim if @options.is_straight() and succeeds and result is some(offset) {
    (any line: Line {
      @considers(line) and not line.is_over(remote, remote + offset.low + 1)
    })
      and any line: Line {
        @considers(line) and not line.is_under(remote, remote + offset.high - 1)
      }
  }

  claim if @options.is_straight() and succeeds {
    (result is none) == any line: Line {
      @considers(line)
        and not (line.is_over(remote, remote + Int.min_value())
          and line.is_under(remote, remote + Int.max_value()))
    }
  }

  claim if succeeds and result is some(offset) {
    every path: Path {
      if @considers_path(path) {
        path.is_over(remote, remote + offset.low) and path.is_under(remote, remote + offset.high)
      }
    }
  }

  time = checked(remote)
  low = try @fit.lowest_at(time)
  high = try @fit.highest_at(time)

  // As in to_local, the ends are in order. And some line comes within 1 of each.
  prove every line: Line {
    if @considers(line) { line.run > 0 and low <= high }
  }

  prove if @options.is_straight() {
    (any line: Line { @considers(line) and not line.is_over(time, low + 1) })
      and any line: Line { @considers(line) and not line.is_under(time, high - 1) }
  }

  interval(low - time, high - time)
}

// The rates of the lines or paths that fit. The two clocks needn't count in the same unit. A path's
// rate is rounded outward if its fraction doesn't fit in two Ints, and a line's always fits.
pub fn Estimator.rates(self) -> RateRange {
  claim never panics
  claim result.low.remote > 0 and if result.high is some(high) { high.remote > 0 }
  claim every line: Line {
    if @considers(line) {
      result.low.local * line.run <= line.rise * result.low.remote
        and if result.high is some(high) { line.rise * high.remote <= high.local * line.run }
    }
  }

  // Each end is the rate of some line, and high is only none if no rate is too high.
  claim if @options.is_straight() {
    any line: Line { @considers(line) and result.low.is_rate_of(line) }
  }

  claim if @options.is_straight() {
    if result.high is some(high) {
      any line: Line { @considers(line) and high.is_rate_of(line) }
    } else {
      every rate: Int {
        any line: Line { @considers(line) and line.rise > rate * line.run }
      }
    }
  }

  claim every path: Path {
    if @considers_path(path) {
      result.low.local * path.pace.run <= path.pace.slowest * result.low.remote
        and if result.high is some(high) {
          path.pace.fastest * high.remote <= high.local * path.pace.run
        }
    }
  }

  proof @fit.reaches_its_rates()
  (low, high) = @fit.rates()
  RateRange { low: rate_of(low), high: high.map(rate_of) }
}

// How much faster the local clock can be running than the remote one, in parts per billion. Returns
// none until this epoch's exchanges limit that, to a number that fits in an Int.
pub fn Estimator.drift_ppb(self) -> Interval? {
  claim never panics
  claim if result is some(drift) {
    every line: Line {
      if @considers(line) {
        drifts_at_least(line, drift.low) and drifts_at_most(line, drift.high)
      }
    }
  }

  // Neither end could be moved in by 1.
  claim if @options.is_straight() and result is some(drift) {
    (any line: Line {
      @considers(line) and not drifts_at_least(line, drift.low + 1)
    })
      and any line: Line {
        @considers(line) and not drifts_at_most(line, drift.high - 1)
      }
  }

  // There's an answer unless some line's drift is beyond an Int.
  claim if @options.is_straight() {
    (result is none) == any line: Line {
      @considers(line)
        and not (drifts_at_least(line, Int.min_value()) and drifts_at_most(line, Int.max_value()))
    }
  }

  claim if result is some(drift) {
    every path: Path {
      if @considers_path(path) {
        drifts_at_least(path.pace.slow_line(), drift.low)
          and drifts_at_most(path.pace.fast_line(), drift.high)
      }
    }
  }

  proof @fit.reaches_its_rates()
  (low, high) = try @fit.rates_in_billionths()

  // These are the same steps as in offset_at.
  prove every line: Line {
    if @considers(line) { line.run > 0 and low <= high }
  }

  prove if @options.is_straight() {
    (any line: Line {
      @considers(line) and not drifts_at_least(line, low - billion + 1)
    })
      and any line: Line {
        @considers(line) and not drifts_at_most(line, high - billion - 1)
      }
  }

  interval(low - billion, high - billion)
}

// The number of points that are being kept. With a wander limit, up to `history` timestamps are
// kept as well, and as many again and an index if there are one-way messages.
pub fn Estimator.point_count(self) -> Int { @fit.point_count() }

// Begins an epoch with the points that showed a jump. This isn't a method, since a fit that's half
// updated breaks Estimator's claims.
inline fn begin_epoch(
  edit fit: Fit,
  edit epoch: Int,
  options: Options,
  request: Request?,
  ceiling: Point,
) {
  fit = Fit.starting_with(options.limits(), request, ceiling)
  epoch = epoch.checked_add(1) else too_many_epochs()
}

fn checked(timestamp: Int) -> Timestamp {
  Timestamp.of(timestamp) else fail OutOfRange { timestamp }
}

// At a billion jumps a second, this would take nearly 300 years.
fn too_many_epochs() -> never { panic("the count of epochs doesn't fit in an Int") }

fn rate_of(fraction: (Int, Int)) -> Rate { Rate { local: fraction.0, remote: fraction.1 } }

fn interval(low: i128, high: i128) -> Interval? {
  Interval { low: try Int.of(low), high: try Int.of(high) }
}

// The slopes that are possible before any exchange. No clock runs backward.
fn Options.slopes(self) -> SlopeRange {
  ppm = @max_drift_ppm else return SlopeRange { low: Slope { rise: 0, run: 1 }, high: none }
  SlopeRange {
    low: Slope { rise: million - ppm, run: million },
    high: Slope { rise: million + ppm, run: million },
  }
}

fn Options.limits(self) -> Limits { Limits.new(@slopes(), billion + @max_wander_ppb, @history) }

// The claims above are written in terms of these definitions, which are never compiled.

// A way in which two steady clocks can be related: local = (rise * remote + base) / run.
pub type Line = geometry.Line

// A way in which two clocks can be related if the rate wanders. It gives the local time at each
// whole remote time, and bounds on the rate.
pub type Path = paths.Path
pub type Pace = paths.Pace

pub spec fn is_in_range(timestamp: Int) -> Bool { -max_timestamp <= timestamp <= max_timestamp }

pub spec fn Exchange.is_in_range(self) -> Bool {
  is_in_range(@local_sent)
    and is_in_range(@remote_received)
    and is_in_range(@remote_sent)
    and is_in_range(@local_received)
}

pub spec fn OneWay.is_in_range(self) -> Bool {
  is_in_range(@remote_sent) and is_in_range(@local_received)
}

pub spec fn Options.is_straight(self) -> Bool { @max_wander_ppb == 0 }

// Whether the rate is fixed, and a line is among those that the answers have to cover.
pub spec fn Estimator.considers(self, line: Line) -> Bool { @fit.has_line(line) }

// The same for a path, if the rate may wander.
pub spec fn Estimator.considers_path(self, path: Path) -> Bool { @fit.has_path(path) }

// Whether the exchange's request, taken by itself, fits some line of this epoch.
pub spec fn Estimator.explains_request(self, exchange: Exchange) -> Bool {
  any line: Line { @considers(line) and exchange.request_fits(line, @options) }
}

pub spec fn Rate.is_rate_of(self, line: Line) -> Bool { @local * line.run == line.rise * @remote }

pub spec fn drifts_at_least(line: Line, ppb: Int) -> Bool {
  (line.rise - line.run) * 1_000_000_000 >= ppb * line.run
}

pub spec fn drifts_at_most(line: Line, ppb: Int) -> Bool {
  (line.rise - line.run) * 1_000_000_000 <= ppb * line.run
}

// Whether two steady clocks with these options can be related by a line.
pub spec fn Options.permits(self, line: Line) -> Bool {
  line.run > 0
    and line.rise >= 0
    and if @max_drift_ppm is some(ppm) {
      -ppm * line.run <= (line.rise - line.run) * 1_000_000 <= ppm * line.run
    }
}

// Whether neither clock has to have run backward, and the line gives neither message a negative
// delay.
pub spec fn Exchange.fits(self, line: Line, options: Options) -> Bool {
  @local_sent <= @local_received + options.local_tick
    and @remote_received <= @remote_sent + options.remote_tick
    and @request_fits(line, options)
    and @reply_fits(line, options)
}

pub spec fn Exchange.request_fits(self, line: Line, options: Options) -> Bool {
  line.is_over(@remote_received + options.remote_tick, @local_sent)
}

pub spec fn Exchange.reply_fits(self, line: Line, options: Options) -> Bool {
  line.is_under(@remote_sent, @local_received + options.local_tick)
}

pub spec fn OneWay.fits(self, line: Line, options: Options) -> Bool {
  line.is_under(@remote_sent, @local_received + options.local_tick)
}

// These say the same of a path.

pub spec fn Options.permits_path(self, path: Path) -> Bool {
  path.keeps_its_pace()
    and @permits(path.pace.slow_line())
    and @permits(path.pace.fast_line())
    and path.pace.fastest * 1_000_000_000 <= path.pace.slowest * (1_000_000_000 + @max_wander_ppb)
}

pub spec fn Exchange.fits_path(self, path: Path, options: Options) -> Bool {
  @local_sent <= @local_received + options.local_tick
    and @remote_received <= @remote_sent + options.remote_tick
    and @request_fits_path(path, options)
    and @reply_fits_path(path, options)
}

pub spec fn Exchange.request_fits_path(self, path: Path, options: Options) -> Bool {
  path.is_over(@remote_received + options.remote_tick, @local_sent)
}

pub spec fn Exchange.reply_fits_path(self, path: Path, options: Options) -> Bool {
  path.is_under(@remote_sent, @local_received + options.local_tick)
}

pub spec fn OneWay.fits_path(self, path: Path, options: Options) -> Bool {
  path.is_under(@remote_sent, @local_received + options.local_tick)
}
