// Some ceilings that a wandering path has to pass on or under. A path can bend, so unlike a line it
// may be limited by a ceiling that isn't on their hull.

import ./geometry { Coordinate, Point, SlopeRange, max_coordinate, slope_between }
import ./hull { Hull }
import ./ratio { Factor, billion }
import ./wander { Wander }

// The points are in no order, and no two have the same x.
pub type Fence { pub readonly points: List<Point> }

pub fn Fence.new() -> Fence { Fence { points: [] } }

pub fn Fence.insert(edit self, point: Point) {
  if @points.find_where(other => other.x == point.x) is some(at) {
    if point.y < @points[at].y { @points[at] = point }
  } else {
    @points.push(point)
  }
}

// Drops the old ceilings that put no limit on a path's height at any x that isn't old. A ceiling is
// old if its age is over 0, and those are all on one side of the rest. The slopes are the rates at
// which the highest path can run between the two.
pub fn Fence.forget(edit self, age: fn(Point) -> Int, slopes: SlopeRange, wander: Wander) {
  // From one side, ceilings limit a path just as they do a line with that rate.
  var hull = Hull.new()
  for point in @points {
    if age(point) > 0 { hull.insert(point) }
  }

  hull.trim(slopes)
  @points.retain(point => age(point) <= 0 or hull.has(point))

  // Newer ceilings may leave no use for the hull's newest corners. Once a corner does limit a path,
  // so do all the older ones.
  for corner in hull.points.into_list().sorted_by(age) {
    others = Fence { points: @points.filter(point => point != corner) }
    highest = others.highest_at(corner.x, wander) else return
    if highest > corner.y { return }
    self = others
  }
}

// The greatest height at x, rounded up, of a path that's under the fence and has these rates.
// Returns none if there's no limit.
pub fn Fence.highest_at(self, x: Coordinate, wander: Wander) -> i128? {
  least = wander.least_rate()
  greatest = wander.greatest_rate()

  // The highest path comes as fast as it can from the ceilings on its left, and goes on as slowly
  // as it can to those on its right. One path can't always do both, so a pair may limit it more.
  var highest = @highest_between(x, wander.factor)
  for point in @points {
    rate = if point.x < x { greatest else continue } else { least }
    height = point.y + rate.times_rounded_up(x - point.x)
    highest = min(highest else height, height)
  }

  highest
}

// The least of the limits that pairs of ceilings on either side of x put on the height there.
fn Fence.highest_between(self, x: Coordinate, factor: Factor) -> i128? {
  // If any pair keeps a path from passing over a point, then that point's tangents do. So this is
  // Newton's method. It usually takes a few passes, and the number of bits in a Coordinate limits
  // how many, however many ceilings there are.
  var highest: i128? = none, trial = Point { x, y: max_coordinate }
  while @tangents(trial) is some((left, right)) {
    height = peak_between(left, right, x, factor)
    if height > trial.y { break }
    highest = height
    trial = Point { x, y: Coordinate.of(height - 1) else break }
  }

  highest
}

// The ceiling on a point's left with the steepest slope to it, and the one on its right with the
// flattest slope from it. Returns none unless there are both.
fn Fence.tangents(self, point: Point) -> (Point, Point)? {
  var left: Point? = none, right: Point? = none
  for other in @points {
    if other.x < point.x {
      best = left else other
      is_steeper = slope_between(best, point).is_less_than(slope_between(other, point))
      left = if is_steeper { other } else { best }
    } else if point.x < other.x {
      best = right else other
      is_flatter = slope_between(point, other).is_less_than(slope_between(point, best))
      right = if is_flatter { other } else { best }
    }
  }

  (try left, try right)
}

// The height at x, rounded up, of the path between two points that's faster before x than after it
// by the whole factor.
fn peak_between(left: Point, right: Point, x: Coordinate, factor: Factor) -> i128 {
  require left.x < x < right.x

  before = i128(x - left.x) * factor
  after = i128(right.x - x) * billion
  left.y + (i128(right.y - left.y).mul_div(before, before + after, :ceiling) else never)
}
