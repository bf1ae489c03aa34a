// The rates that a wandering path can have. Between two points, a path's average rate is from its
// slowest to its fastest. So a floor and a later ceiling show how slow it has to get at some
// moment, and a ceiling and a later floor show how fast.

import ./geometry { Point, SlopeRange }
import ./ratio { Factor, Ratio, billion }

pub type Wander {
  // A path's fastest rate is at most its slowest times factor / billion.
  pub readonly factor: Factor,

  // What those two rates can be, leaving aside that they limit each other.
  pub readonly slowest: SlopeRange,
  pub readonly fastest: SlopeRange,
}

pub fn Wander.new(factor: Factor, slopes: SlopeRange) -> Wander {
  Wander { factor, slowest: slopes, fastest: slopes }
}

// Keeps the rates at which a path can pass on or under the ceiling, and on or over every floor.
// Returns none if that leaves no path. It does as well for a mirrored floor and the ceilings.
pub fn Wander.narrowed(self, ceiling: Point, mirrored_floors: [Point]) -> Wander? {
  var slowest = @slowest, fastest = @fastest
  for mirrored in mirrored_floors {
    floor = mirrored.mirrored()
    if floor.x < ceiling.x {
      slowest = try slowest.narrowed(ceiling, floor)
    } else {
      fastest = try fastest.narrowed(ceiling, floor)
    }
  }

  if slowest.high is some(high) and Ratio.scaled(high, @factor, billion).is_less_than(fastest.low) {
    return none
  }

  Wander { factor: @factor, slowest, fastest }
}

// The least rate that any path has at any moment.
pub fn Wander.least_rate(self) -> Ratio {
  rate = Ratio.scaled(@fastest.low, billion, @factor)
  if rate.is_less_than(@slowest.low) { Ratio.of(@slowest.low) } else { rate }
}

// The greatest rate that any path has at any moment, or none if there's no limit.
pub fn Wander.greatest_rate(self) -> Ratio? {
  rate = Ratio.scaled(try @slowest.high, @factor, billion)
  if @fastest.high is some(high) and not rate.is_less_than(high) { Ratio.of(high) } else { rate }
}
