// The lower convex hull of some ceilings, which are points that a line has to pass on or under.

import ./geometry { Coordinate, Line, Point, Slope, SlopeRange, slope_between }
import ./lemmas {
  any_three, four_points, is_convex, is_corner, is_trimmed, lowered, stays_under, supports,
  under_edge,
}

// The points run from left to right, and each edge is steeper than the one before. New points
// usually arrive at one end and old ones leave by the other, so they're in a Deque.
pub type Hull { pub readonly points: Deque<Point> }
  claim is_convex(@points.items())

pub fn Hull.new() -> Hull { Hull { points: Deque() } }

// Adds a ceiling, and drops those that lie on or over the new hull.
pub fn Hull.insert(edit self, point: Point) {
  claim every line: Line {
    if line.run > 0 {
      @clears(line) == ((old self).clears(line) and line.is_under(point.x, point.y))
    }
  }

  // The new point replaces those in from..to. They're removed together, since removing each by
  // itself from the middle of a hull would take quadratic time.
  var from = @count_left_of(point.x), to = from
  if to < @points.size and @points[to].x == point.x {
    if @points[to].y <= point.y { return }
    proof if 0 < to < @points.size - 1 {
      lowered(@points[to - 1], @points[to], point, @points[to + 1])
    }

    to += 1
  } else if 0 < to < @points.size and not turns_up(@points[to - 1], point, @points[to]) {
    return
  }

  while to + 1 < @points.size and not turns_up(point, @points[to], @points[to + 1]) {
    invariant can_replace(@points.items(), from, to, point)

    proof if from > 0 { any_three(@points.items(), from - 1, to, to + 1) }

    to += 1
  }

  while from >= 2 and not turns_up(@points[from - 2], @points[from - 1], point) {
    invariant can_replace(@points.items(), from, to, point)

    proof if to < @points.size { any_three(@points.items(), from - 2, from - 1, to) }

    from -= 1
  }

  remove_range(edit @points, from, to)
  @points.insert(from, point)
}

// Removes the points in from..to, and closes the gap from the nearer end.
fn remove_range(edit points: Deque<Point>, from: Int, to: Int) {
  require 0 <= from <= to <= points.size
  spec before = (old points).items()

  claim points.items() == before[..from] + before[to..]

  count = to - from
  if count == 0 { return }
  if from < points.size - to {
    for i in reverse 0..from {
      invariant points.items() == before[..i + count] + before[i..from] + before[to..]

      points.set(i + count, points[i])
    }

    spec shifted = points.items()
    for done in 0..count {
      invariant points.items() == shifted[done..]

      points.pop_front()
    }
  } else {
    for i in to..points.size {
      invariant points.items() == before[..from] + before[to..i] + before[i - count..]

      points.set(i - count, points[i])
    }

    spec shifted = points.items()
    for done in 0..count {
      invariant points.items() == shifted[..shifted.size - done]

      points.pop_back()
    }
  }
}

// Whether the path through three points, from left to right, gets steeper at the middle one.
fn turns_up(left: Point, middle: Point, right: Point) -> Bool {
  require left.x < middle.x < right.x
  claim result == is_corner(left, middle, right)

  // If it doesn't, the middle point limits no line that the other two allow.
  claim every line: Line {
    if not result
        and line.run > 0
        and line.is_under(left.x, left.y)
        and line.is_under(right.x, right.y) {
      line.is_under(middle.x, middle.y)
    }
  } by {
    under_edge(line, left, right, middle.x, middle.y)
  }

  slope_between(left, middle).is_less_than(slope_between(middle, right))
}

// Drops the points at either end that only limit lines whose slopes are out of range. Returns
// whether there were any.
pub fn Hull.trim(edit self, slopes: SlopeRange) -> ignorable Bool {
  claim is_trimmed(@points.items(), slopes) and (result or @points.items() == old @points.items())
  claim result == (@points.size < old @points.size) and @points.size <= old @points.size
  claim every line: Line {
    if slopes.allows(line) { @clears(line) == (old self).clears(line) }
  }

  size_before = @points.size
  while @points.size >= 2 and not slopes.low.is_less_than(@edge(0)) {
    invariant is_convex(@points.items())

    @points.pop_front()
  }

  if slopes.high is some(high) {
    while @points.size >= 2 and not @edge(@points.size - 2).is_less_than(high) {
      invariant @points.size <= size_before
        and (@points.size < size_before or @points.items() == old @points.items())

      invariant @points.size < 2 or slopes.low.is_less_than(@edge(0))

      @points.pop_back()
    }
  }

  @points.size < size_before
}

// The greatest height at x, rounded up, of a line that's under the hull and has a slope in range.
// Returns none if there's no limit. The answer is only tight if the hull is trimmed to that range.
pub fn Hull.highest_at(self, x: Coordinate, slopes: SlopeRange) -> i128? {
  claim every line: Line {
    if slopes.allows(line) and @clears(line) and result is some(y) { line.is_under(x, y) }
  } by {
    if result is some(y) {
      next = @count_left_of(x)
      if next == @points.size {
        if slopes.high is some(high) { stays_under(line, @points[next - 1], high, x, y) }
      } else if next > 0 {
        under_edge(line, @points[next - 1], @points[next], x, y)
      }
    }
  }

  claim if slopes.is_ordered() and is_trimmed(@points.items(), slopes) and result is some(y) {
    any line: Line {
      slopes.allows(line) and @is_touched_by(line) and not line.is_under(x, y - 1)
    }
  }

  claim if result is none { @is_open_at(x, slopes) }

  if @points.is_empty() { return none }
  next = @count_left_of(x)
  at = min(next, @points.size - 1)
  slope = if next == 0 {
    slopes.low
  } else if next < @points.size {
    @edge(next - 1)
  } else {
    try slopes.high
  }

  proof if slopes.is_ordered() and is_trimmed(@points.items(), slopes) {
    supports(@points.items(), slopes, at, slope)
  }

  slope.height_at(@points[at], x)
}

pub fn Hull.has(self, point: Point) -> Bool { @points.get(@count_left_of(point.x)) == point }

// The slope from a point to the next one.
fn Hull.edge(self, from: Int) -> Slope {
  require 0 <= from < @points.size - 1

  slope_between(@points[from], @points[from + 1])
}

fn Hull.count_left_of(self, x: Coordinate) -> Int {
  claim 0 <= result <= @points.size
  claim result == 0 or @points[result - 1].x < x
  claim result == @points.size or x <= @points[result].x

  var low = 0, high = @points.size
  while low < high {
    middle = (low + high) / 2
    if @points[middle].x < x { low = middle + 1 } else { high = middle }
  }

  low
}

// Whether a line passes on or under every point.
pub spec fn Hull.clears(self, line: Line) -> Bool {
  every point in @points { line.is_under(point.x, point.y) }
}

// Whether a line clears the hull, and goes through one of its points.
pub spec fn Hull.is_touched_by(self, line: Line) -> Bool {
  @clears(line) and any point in @points { line.is_over(point.x, point.y) }
}

// Whether the hull is empty, or x is past its end and a line can be as steep as it likes.
pub spec fn Hull.is_open_at(self, x: Int, slopes: SlopeRange) -> Bool {
  @points.size == 0 or (slopes.high is none and @points[@points.size - 1].x < x)
}

// Whether a point would be a corner in place of points[from..to], and leave no use for them.
spec fn can_replace(points: [Point], from: Int, to: Int, point: Point) -> Bool {
  0 <= from <= to <= points.size
    and (from == 0 or points[from - 1].x < point.x)
    and (to == points.size or point.x < points[to].x)
    and (from == 0 or to == points.size or is_corner(points[from - 1], point, points[to]))
    and every line: Line {
      if line.run > 0
          and line.is_under(point.x, point.y)
          and (from == 0 or line.is_under(points[from - 1].x, points[from - 1].y))
          and (to == points.size or line.is_under(points[to].x, points[to].y)) {
        every i in from..to { line.is_under(points[i].x, points[i].y) }
      }
    }
}
