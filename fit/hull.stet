// The lower convex hull of some ceilings, which are points that a line has to pass on or under.

import ./geometry { Coordinate, Line, Point, Slope, SlopeRange, slope_between }
import ./lemmas {
  convex_without, four_points, is_convex, is_corner, is_trimmed, lowered, stays_under, supports,
  under_edge,
}

// The points run from left to right, and each edge is steeper than the one before. New points
// usually arrive at one end and old ones leave by the other, so they're in a Deque.
pub type Hull { pub readonly points: Deque<Point> }
  claim is_convex(@points.items())

pub fn Hull.new() -> Hull { Hull { points: Deque() } }

// Adds a ceiling, and drops those that lie on or over the new hull.
pub fn Hull.insert(edit self, point: Point) {
  claim every line: Line {
    if line.run > 0 {
      @clears(line) == ((old self).clears(line) and line.is_under(point.x, point.y))
    }
  }

  var at = @count_left_of(point.x)
  if at < @points.size and @points[at].x == point.x {
    if @points[at].y <= point.y { return }
    proof if 0 < at < @points.size - 1 {
      lowered(@points[at - 1], @points[at], point, @points[at + 1])
    }

    proof convex_without(@points.items(), at)
    @points.remove(at)
  } else if 0 < at < @points.size and not turns_up(@points[at - 1], point, @points[at]) {
    return
  }

  while at + 1 < @points.size and not turns_up(point, @points[at], @points[at + 1]) {
    proof convex_without(@points.items(), at)
    @points.remove(at)
  }

  while at >= 2 and not turns_up(@points[at - 2], @points[at - 1], point) {
    invariant is_convex(@points.items()) and has_room(@points.items(), at, point)
    invariant at + 1 >= @points.size or is_corner(point, @points[at], @points[at + 1])
    invariant every line: Line {
      if line.run > 0 and line.is_under(point.x, point.y) {
        @clears(line) == (old self).clears(line)
      }
    }

    proof convex_without(@points.items(), at - 1)
    proof if at < @points.size {
      four_points(@points[at - 2], @points[at - 1], point, @points[at])
    }

    at -= 1
    @points.remove(at)
  }

  @points.insert(at, point)
}

// Whether the path through three points, from left to right, gets steeper at the middle one.
fn turns_up(left: Point, middle: Point, right: Point) -> Bool {
  require left.x < middle.x < right.x
  claim result == is_corner(left, middle, right)

  // If it doesn't, the middle point limits no line that the other two allow.
  claim every line: Line {
    if not result
        and line.run > 0
        and line.is_under(left.x, left.y)
        and line.is_under(right.x, right.y) {
      line.is_under(middle.x, middle.y)
    }
  } by {
    under_edge(line, left, right, middle.x, middle.y)
  }

  slope_between(left, middle).is_less_than(slope_between(middle, right))
}

// Drops the points at either end that only limit lines whose slopes are out of range. Returns
// whether there were any.
pub fn Hull.trim(edit self, slopes: SlopeRange) -> ignorable Bool {
  claim is_trimmed(@points.items(), slopes) and (result or @points.items() == old @points.items())
  claim result == (@points.size < old @points.size) and @points.size <= old @points.size
  claim every line: Line {
    if slopes.allows(line) { @clears(line) == (old self).clears(line) }
  }

  size_before = @points.size
  while @points.size >= 2 and not slopes.low.is_less_than(@edge(0)) {
    invariant is_convex(@points.items())

    @points.pop_front()
  }

  if slopes.high is some(high) {
    while @points.size >= 2 and not @edge(@points.size - 2).is_less_than(high) {
      invariant @points.size <= size_before
        and (@points.size < size_before or @points.items() == old @points.items())

      invariant @points.size < 2 or slopes.low.is_less_than(@edge(0))

      spec last = @points[@points.size - 1]
      spec before = @points[@points.size - 2]
      prove every line: Line {
        if slopes.allows(line) and line.is_under(before.x, before.y) {
          line.is_under(last.x, last.y)
        }
      }

      @points.pop_back()
    }
  }

  @points.size < size_before
}

// The greatest height at x, rounded up, of a line that's under the hull and has a slope in range.
// Returns none if there's no limit. The answer is only tight if the hull is trimmed to that range.
pub fn Hull.highest_at(self, x: Coordinate, slopes: SlopeRange) -> i128? {
  claim every line: Line {
    if slopes.allows(line) and @clears(line) and result is some(y) { line.is_under(x, y) }
  } by {
    if result is some(y) {
      next = @count_left_of(x)
      if next == @points.size {
        if slopes.high is some(high) { stays_under(line, @points[next - 1], high, x, y) }
      } else if next > 0 {
        under_edge(line, @points[next - 1], @points[next], x, y)
      }
    }
  }

  claim if slopes.is_ordered() and is_trimmed(@points.items(), slopes) and result is some(y) {
    any line: Line {
      slopes.allows(line) and @is_touched_by(line) and not line.is_under(x, y - 1)
    }
  }

  if @points.is_empty() { return none }
  next = @count_left_of(x)
  at = min(next, @points.size - 1)
  slope = if next == 0 {
    slopes.low
  } else if next < @points.size {
    @edge(next - 1)
  } else {
    try slopes.high
  }

  proof if slopes.is_ordered() and is_trimmed(@points.items(), slopes) {
    supports(@points.items(), slopes, at, slope)
  }

  slope.height_at(@points[at], x)
}

// The slope from a point to the next one.
fn Hull.edge(self, from: Int) -> Slope {
  require 0 <= from < @points.size - 1

  slope_between(@points[from], @points[from + 1])
}

fn Hull.count_left_of(self, x: Coordinate) -> Int {
  claim 0 <= result <= @points.size
  claim result == 0 or @points[result - 1].x < x
  claim result == @points.size or x <= @points[result].x

  var low = 0, high = @points.size
  while low < high {
    middle = (low + high) / 2
    if @points[middle].x < x { low = middle + 1 } else { high = middle }
  }

  low
}

// Whether a line passes on or under every point.
pub spec fn Hull.clears(self, line: Line) -> Bool {
  every point in @points { line.is_under(point.x, point.y) }
}

// Whether a line clears the hull, and goes through one of its points.
pub spec fn Hull.is_touched_by(self, line: Line) -> Bool {
  @clears(line) and any point in @points { line.is_over(point.x, point.y) }
}

// Whether a point belongs just before points[at], and would be a corner there.
spec fn has_room(points: [Point], at: Int, point: Point) -> Bool {
  0 <= at <= points.size
    and (at == 0 or points[at - 1].x < point.x)
    and (at == points.size or point.x < points[at].x)
    and (at == 0 or at == points.size or is_corner(points[at - 1], point, points[at]))
}
