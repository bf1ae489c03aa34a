// The rates that a wandering path can have. Between two points, a path's average rate is from its
// slowest to its fastest. So a floor and a later ceiling show how slow it has to get at some
// moment, and a ceiling and a later floor show how fast.

import ./geometry { Point, Slope, SlopeRange }
import ./path { Pace }
import ./ratio { Factor, Ratio, billion }

pub type Wander {
  // A path's fastest rate is at most its slowest times factor / billion.
  pub readonly factor: Factor,

  // What those two rates can be, leaving aside that they limit each other.
  pub readonly slowest: SlopeRange,
  pub readonly fastest: SlopeRange,
}
  claim never_falls(@slowest) and never_falls(@fastest)

pub fn Wander.new(factor: Factor, slopes: SlopeRange) -> Wander {
  proved require never_falls(slopes)

  Wander { factor, slowest: slopes, fastest: slopes }
}

// Keeps the rates at which a path can pass on or under the ceiling, and on or over every floor.
// Returns none if that leaves no path. It does as well for a mirrored floor and the ceilings.
pub fn Wander.narrowed(self, ceiling: Point, mirrored_floors: [Point]) -> Wander? {
  claim every pace: Pace {
    (result is some(wander) and wander.allows(pace))
      == (@allows(pace) and every mirrored in mirrored_floors {
        pace.can_pass_between(ceiling, mirrored.mirrored())
      })
  }

  var slowest = @slowest, fastest = @fastest
  for done, mirrored in mirrored_floors {
    invariant never_falls(slowest) and never_falls(fastest)
    invariant every pace: Pace {
      (slowest.allows(pace.slow_line()) and fastest.allows(pace.fast_line()))
        == (@slowest.allows(pace.slow_line())
          and @fastest.allows(pace.fast_line())
          and every i in 0..done {
            pace.can_pass_between(ceiling, mirrored_floors[i].mirrored())
          })
    }

    floor = mirrored.mirrored()
    if floor.x < ceiling.x {
      slowest = try slowest.narrowed(ceiling, floor)
    } else {
      fastest = try fastest.narrowed(ceiling, floor)
    }
  }

  if slowest.high is some(high) and @sped_up(high).is_less_than(fastest.low) { return none }

  Wander { factor: @factor, slowest, fastest }
}

// The least rate that any path has at any moment.
pub fn Wander.least_rate(self) -> Ratio {
  claim every pace: Pace {
    if @allows(pace) { result.is_at_most(pace.slow_line()) }
  }

  rate = Ratio { slope: @fastest.low, multiplier: billion, divisor: @factor }
  if rate.is_less_than(@slowest.low) { Ratio.of(@slowest.low) } else { rate }
}

// The greatest rate that any path has at any moment, or none if there's no limit.
pub fn Wander.greatest_rate(self) -> Ratio? {
  claim every pace: Pace {
    if @allows(pace) and result is some(rate) { rate.is_at_least(pace.fast_line()) }
  }

  rate = @sped_up(try @slowest.high)
  if @fastest.high is some(high) and not rate.is_less_than(high) { Ratio.of(high) } else { rate }
}

fn Wander.sped_up(self, slope: Slope) -> Ratio {
  require slope.rise >= 0

  Ratio { slope, multiplier: @factor, divisor: billion }
}

pub spec fn Wander.allows(self, pace: Pace) -> Bool {
  @slowest.allows(pace.slow_line())
    and @fastest.allows(pace.fast_line())
    and pace.is_within(@factor)
}

pub spec fn never_falls(slopes: SlopeRange) -> Bool {
  slopes.low.rise >= 0 and if slopes.high is some(high) { high.rise >= 0 }
}
