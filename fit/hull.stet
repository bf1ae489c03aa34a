// The lower convex hull of some ceilings, which are points that a line has to pass on or under.

import ./geometry { Coordinate, Line, Point, Slope, SlopeRange, slope_between }
import ./lemmas { stays_under, under_edge }

// The points run from left to right, and each edge is steeper than the one before. New points
// usually arrive at one end and old ones leave by the other, so they're in a Deque.
pub type Hull { pub readonly points: Deque<Point> }
  claim every i in 1..@points.size { @points[i - 1].x < @points[i].x }

pub fn Hull.new() -> Hull { Hull { points: Deque() } }

// Adds a ceiling, and drops those that lie on or over the new hull.
pub fn Hull.insert(edit self, point: Point) {
  claim every line: Line {
    if line.run > 0 {
      @clears(line) == ((old self).clears(line) and line.is_under(point.x, point.y))
    }
  }

  var at = @count_left_of(point.x)
  if at < @points.size and @points[at].x == point.x {
    if @points[at].y <= point.y { return }
    @points.remove(at)
  }

  @points.insert(at, point)
  if @remove_if_covered(at) { return }
  while @remove_if_covered(at + 1) {}
  while @remove_if_covered(at - 1) { at -= 1 }
}

// Removes a point if it has two neighbors, and is on or over the edge that would join them.
fn Hull.remove_if_covered(edit self, at: Int) -> Bool {
  claim @points.size == old @points.size - if result { 1 } else { 0 }
  claim every line: Line {
    if line.run > 0 { @clears(line) == (old self).clears(line) }
  }

  if at < 1 or at >= @points.size - 1 or @edge(at - 1).is_less_than(@edge(at)) { return false }
  prove every line: Line {
    if line.run > 0
        and line.is_under(@points[at - 1].x, @points[at - 1].y)
        and line.is_under(@points[at + 1].x, @points[at + 1].y) {
      line.is_under(@points[at].x, @points[at].y)
    }
  } by {
    under_edge(line, @points[at - 1], @points[at + 1], @points[at].x, @points[at].y)
  }

  @points.remove(at)
  true
}

// Drops the points at either end that only limit lines whose slopes are out of range. Returns
// whether there were any.
pub fn Hull.trim(edit self, slopes: SlopeRange) -> ignorable Bool {
  claim result == (@points.size < old @points.size) and @points.size <= old @points.size
  claim every line: Line {
    if slopes.allows(line) { @clears(line) == (old self).clears(line) }
  }

  size_before = @points.size
  while @points.size >= 2 and not slopes.low.is_less_than(@edge(0)) { @points.pop_front() }
  if slopes.high is some(high) {
    while @points.size >= 2 and not @edge(@points.size - 2).is_less_than(high) {
      @points.pop_back()
    }
  }

  @points.size < size_before
}

// The greatest height at x, rounded up, of a line that's under the hull and has a slope in range.
// Returns none if there's no limit. The answer is only tight if the hull is trimmed to that range.
pub fn Hull.highest_at(self, x: Coordinate, slopes: SlopeRange) -> i128? {
  claim every line: Line {
    if slopes.allows(line) and @clears(line) and result is some(y) { line.is_under(x, y) }
  } by {
    if result is some(y) {
      next = @count_left_of(x)
      if next == @points.size {
        if slopes.high is some(high) { stays_under(line, @points[next - 1], high, x, y) }
      } else if next == 0 {
        stays_under(line, @points[0], slopes.low, x, y)
      } else {
        under_edge(line, @points[next - 1], @points[next], x, y)
      }
    }
  }

  at = @count_left_of(x)
  if at == @points.size { return (try slopes.high).height_at(try @points.last(), x) }
  slope = if at == 0 { slopes.low } else { @edge(at - 1) }
  slope.height_at(@points[at], x)
}

// The slope from a point to the next one.
fn Hull.edge(self, from: Int) -> Slope {
  require 0 <= from < @points.size - 1

  slope_between(@points[from], @points[from + 1])
}

fn Hull.count_left_of(self, x: Coordinate) -> Int {
  claim 0 <= result <= @points.size
  claim result == 0 or @points[result - 1].x < x
  claim result == @points.size or x <= @points[result].x

  var low = 0, high = @points.size
  while low < high {
    middle = (low + high) / 2
    if @points[middle].x < x { low = middle + 1 } else { high = middle }
  }

  low
}

// Whether a line passes on or under every point.
pub spec fn Hull.clears(self, line: Line) -> Bool {
  every point in @points { line.is_under(point.x, point.y) }
}
