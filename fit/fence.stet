// Some ceilings that a wandering path has to pass on or under. A path can bend, so unlike a line it
// may be limited by a ceiling that isn't on their hull.

import ./geometry { Coordinate, Point, SlopeRange, max_coordinate, slope_between }
import ./hull { Hull }
import ./path { Pace, Spot }
import ./ratio { Factor, billion, max_product, rises_no_more }
import ./wander { Wander }

// No path's height is further from 0 than this, so a time can be taken from it in an i128.
pub const max_height = max_product + max_coordinate

// The points are in no order, and no two that were inserted have the same x.
pub type Fence { pub readonly points: List<Point> }

pub fn Fence.new() -> Fence { Fence { points: [] } }

pub fn Fence.insert(edit self, point: Point) {
  claim every kept in @points { kept == point or (old @points).has(kept) }

  if @points.find_where(other => other.x == point.x) is some(at) {
    if point.y < @points[at].y { @points[at] = point }
  } else {
    @points.push(point)
  }
}

// A fence to ask about these ceilings.
pub fn Fence.of(take points: List<Point>) -> Fence { Fence { points } }

// Removes the ceilings that are left of x, and returns them.
pub fn Fence.take_before(edit self, x: Coordinate) -> List<Point> {
  taken = @points.filter(point => point.x < x)
  @points.retain(point => point.x >= x)
  taken
}

// Drops each ceiling that the others keep every path under.
pub fn Fence.sift(edit self, wander: Wander) {
  claim every kept in @points { (old @points).has(kept) }

  for point in copy @points {
    others = Fence { points: @points.filter(other => other != point) }
    if others.implies(point, wander) { self = others }
  }
}

// Whether every path that's under the fence is under this ceiling too.
pub fn Fence.implies(self, ceiling: Point, wander: Wander) -> Bool {
  @highest_at(ceiling.x, wander) is some(highest) and highest <= ceiling.y
}

// Drops the old ceilings that put no limit on a path's height at any x that isn't old. A ceiling is
// old if its age is over 0, and those are all on one side of the rest. The slopes are the rates at
// which the highest path can run between the two.
pub fn Fence.forget(edit self, age: fn(Point) -> Int, slopes: SlopeRange, wander: Wander) {
  claim every kept in @points { (old @points).has(kept) }

  // From one side, ceilings limit a path just as they do a line with that rate.
  var hull = Hull.new()
  for point in @points {
    if age(point) > 0 { hull.insert(point) }
  }

  hull.trim(slopes)
  @points.retain(point => age(point) <= 0 or hull.has(point))

  // Newer ceilings may leave no use for the hull's newest corners. Once a corner does limit a path,
  // so do all the older ones.
  for corner in hull.points.into_list().sorted_by(age) {
    others = Fence { points: @points.filter(point => point != corner) }
    if not others.implies(corner, wander) { return }
    self = others
  }
}

// The greatest height at x, rounded up, of a path that's under the fence and has these rates.
// Returns none if there's no limit.
pub fn Fence.highest_at(self, x: Coordinate, wander: Wander) -> i128? {
  claim never panics
  claim every spot: Spot {
    if spot.x == x and wander.allows(spot.pace) and @is_cleared_from(spot) and result is some(y) {
      spot.height <= y * spot.pace.run
    }
  }

  claim if result is some(y) { y.abs() <= max_height }

  least = wander.least_rate()
  greatest = wander.greatest_rate()

  // The highest path comes as fast as it can from the ceilings on its left, and goes on as slowly
  // as it can to those on its right. One path can't always do both, so a pair may limit it more.
  var highest = @highest_between(x, wander.factor)
  for point in @points {
    invariant if highest is some(y) { y.abs() <= max_height }
    invariant every spot: Spot {
      if spot.x == x
          and wander.allows(spot.pace)
          and @is_cleared_from(spot)
          and highest is some(y) {
        spot.height <= y * spot.pace.run
      }
    }

    rate = if point.x < x { greatest else continue } else { least }
    height = point.y + rate.times_rounded_up(x - point.x)
    prove every spot: Spot {
      if spot.x == x and wander.allows(spot.pace) and @is_cleared_from(spot) {
        spot.height <= height * spot.pace.run
      }
    } by {
      line = if point.x < x { spot.pace.fast_line() } else { spot.pace.slow_line() }
      rises_no_more(line, rate, x - point.x, height - point.y)
    }

    highest = min(highest else height, height)
  }

  highest
}

// The least of the limits that pairs of ceilings on either side of x put on the height there.
fn Fence.highest_between(self, x: Coordinate, factor: Factor) -> i128? {
  claim every spot: Spot {
    if spot.x == x
        and spot.pace.is_within(factor)
        and @is_cleared_from(spot)
        and result is some(y) {
      spot.height <= y * spot.pace.run
    }
  }

  claim if result is some(y) { y.abs() <= max_coordinate }

  // If any pair keeps a path from passing over a point, then that point's tangents do. So this is
  // Newton's method. It usually takes a few passes, and the number of bits in a Coordinate limits
  // how many, however many ceilings there are.
  var highest: i128? = none, trial = Point { x, y: max_coordinate }
  while @tangents(trial) is some((left, right)) {
    decreases trial.y + max_coordinate

    height = peak_between(left, right, x, factor)
    if height > trial.y { break }
    highest = height
    trial = Point { x, y: Coordinate.of(height - 1) else break }
  }

  highest
}

// The ceiling on a point's left with the steepest slope to it, and the one on its right with the
// flattest slope from it. Returns none unless there are both.
fn Fence.tangents(self, point: Point) -> (Point, Point)? {
  claim if result is some((left, right)) {
    @points.has(left) and @points.has(right) and left.x < point.x < right.x
  }

  var left: Point? = none, right: Point? = none
  for other in @points {
    invariant if left is some(best) { @points.has(best) and best.x < point.x }
    invariant if right is some(best) { @points.has(best) and point.x < best.x }

    if other.x < point.x {
      best = left else other
      is_steeper = slope_between(best, point).is_less_than(slope_between(other, point))
      left = if is_steeper { other } else { best }
    } else if point.x < other.x {
      best = right else other
      is_flatter = slope_between(point, other).is_less_than(slope_between(point, best))
      right = if is_flatter { other } else { best }
    }
  }

  (try left, try right)
}

// The height at x, rounded up, of the path between two points that's faster before x than after it
// by the whole factor.
fn peak_between(left: Point, right: Point, x: Coordinate, factor: Factor) -> i128 {
  require left.x < x < right.x
  claim -max_coordinate <= result <= max_coordinate
  claim every spot: Spot {
    if spot.x == x and spot.pace.is_within(factor) and spot.clears(left) and spot.clears(right) {
      spot.height <= result * spot.pace.run
    }
  } by {
    under_peak(spot, left, right, factor, result)
  }

  before = i128(x - left.x) * factor
  after = i128(right.x - x) * billion
  (lower, upper, share) = if left.y <= right.y {
    (left, right, before)
  } else {
    (right, left, after)
  }

  proof mul_monotonic(share, before + after, upper.y - lower.y)
  lower.y + (i128(upper.y - lower.y).mul_div(share, before + after, :ceiling) else never)
}

pub spec fn Fence.is_cleared_from(self, spot: Spot) -> Bool {
  every point in @points { spot.clears(point) }
}

// The limits from the two ceilings are weighted so that the rates cancel out.
proof fn under_peak(spot: Spot, left: Point, right: Point, factor: Factor, peak: Int) {
  spec before = (spot.x - left.x) * factor
  spec after = (right.x - spot.x) * billion

  require left.x < spot.x < right.x,
    spot.pace.is_within(factor),
    spot.clears(left),
    spot.clears(right)
  require (right.y - left.y) * before <= (peak - left.y) * (before + after)

  claim spot.height <= peak * spot.pace.run

  Pace { slowest, fastest, run } = spot.pace
  mul_monotonic(spot.height, left.y * run + fastest * (spot.x - left.x), after)
  mul_monotonic(spot.height, right.y * run - slowest * (right.x - spot.x), before)

  // In the sum of those two, the wander limit keeps the rise before x from outweighing the one
  // after.
  mul_monotonic(fastest * billion, slowest * factor, (spot.x - left.x) * (right.x - spot.x))
  mul_monotonic((right.y - left.y) * before, (peak - left.y) * (before + after), run)
}
