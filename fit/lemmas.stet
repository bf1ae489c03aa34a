// Facts about lines that the proofs in this folder share. None of this is compiled.

import ./geometry { Line, Point, Slope, SlopeRange, max_coordinate, slope_between }

// A line that's under a point stays under a steeper ray that goes right from it, and under a
// flatter one that goes left. (x, y) is on or over that ray.
pub proof fn stays_under(line: Line, point: Point, slope: Slope, x: Int, y: Int) {
  require line.run > 0, line.is_under(point.x, point.y)
  require slope.rise * (x - point.x) <= (y - point.y) * slope.run
  require (x >= point.x and line.is_at_most(slope)) or (x <= point.x and line.is_at_least(slope))
  claim line.is_under(x, y)
}

// A line that's under both ends of an edge is under all of it. (x, y) is on or over the edge.
pub proof fn under_edge(line: Line, left: Point, right: Point, x: Int, y: Int) {
  require line.run > 0, line.is_under(left.x, left.y), line.is_under(right.x, right.y)
  require left.x < right.x, left.x <= x <= right.x
  require (right.y - left.y) * (x - right.x) <= (y - right.y) * (right.x - left.x)
  claim line.is_under(x, y)

  edge = slope_between(left, right)
  stays_under(line, if line.is_at_most(edge) { left } else { right }, edge, x, y)
}

// Whether the middle point is strictly under the edge between the other two.
pub spec fn is_corner(left: Point, middle: Point, right: Point) -> Bool {
  (middle.y - left.y) * (right.x - middle.x) < (right.y - middle.y) * (middle.x - left.x)
}

pub spec fn is_convex(points: [Point]) -> Bool {
  (every i in 1..points.size { points[i - 1].x < points[i].x })
    and every i in 1..points.size - 1 { is_corner(points[i - 1], points[i], points[i + 1]) }
}

// How the corners among four points, from left to right, follow from each other.
pub proof fn four_points(a: Point, b: Point, c: Point, d: Point) {
  require a.x < b.x < c.x < d.x
  claim if is_corner(a, b, c) and is_corner(b, c, d) { is_corner(a, b, d) and is_corner(a, c, d) }
  claim if is_corner(a, b, c) and is_corner(a, c, d) { is_corner(a, b, d) }
  claim if is_corner(a, b, d) and is_corner(b, c, d) { is_corner(a, c, d) }
}

// Any three points of a hull make a corner, and not just neighbors.
pub proof fn any_three(points: [Point], left: Int, middle: Int, right: Int) {
  require is_convex(points), 0 <= left < middle < right < points.size
  claim points[left].x < points[middle].x < points[right].x
  claim is_corner(points[left], points[middle], points[right])
  decreases right - left

  if left + 1 < middle {
    any_three(points, left, left + 1, middle)
    any_three(points, left + 1, middle, right)
  } else if middle + 1 < right {
    any_three(points, left, middle, right - 1)
    any_three(points, middle, right - 1, right)
  }
}

// A corner is still one if it's moved down.
pub proof fn lowered(left: Point, middle: Point, lower: Point, right: Point) {
  require left.x < middle.x < right.x, lower.x == middle.x, lower.y < middle.y
  require is_corner(left, middle, right)
  claim is_corner(left, lower, right)
}

pub spec fn is_under_all(line: Line, points: [Point]) -> Bool {
  every point in points { line.is_under(point.x, point.y) }
}

pub spec fn edge_of(points: [Point], from: Int) -> Slope {
  require is_convex(points), 0 <= from < points.size - 1

  slope_between(points[from], points[from + 1])
}

// Whether the first edge is steeper than the least slope, and the last is flatter than the
// greatest.
pub spec fn is_trimmed(points: [Point], slopes: SlopeRange) -> Bool {
  require is_convex(points)

  if points.size >= 2 {
    slopes.low.is_less_than(edge_of(points, 0))
      and if slopes.high is some(high) { edge_of(points, points.size - 2).is_less_than(high) }
  }
}

// A line that's under a corner, with a slope between those of its two edges, is under the whole
// hull.
pub proof fn rests_on(line: Line, points: [Point], at: Int) {
  require is_convex(points), 0 <= at < points.size
  require line.run > 0, line.is_under(points[at].x, points[at].y)
  require at == 0 or line.is_at_least(edge_of(points, at - 1))
  require at == points.size - 1 or line.is_at_most(edge_of(points, at))
  claim is_under_all(line, points)

  under_left(line, points, at)
  under_right(line, points, at)
}

proof fn under_left(line: Line, points: [Point], at: Int) {
  require is_convex(points), 0 <= at < points.size
  require line.run > 0, line.is_under(points[at].x, points[at].y)
  require at == 0 or line.is_at_least(edge_of(points, at - 1))
  claim every i in 0..=at { line.is_under(points[i].x, points[i].y) }
  decreases at

  if at > 0 { under_left(line, points, at - 1) }
}

proof fn under_right(line: Line, points: [Point], at: Int) {
  require is_convex(points), 0 <= at < points.size
  require line.run > 0, line.is_under(points[at].x, points[at].y)
  require at == points.size - 1 or line.is_at_most(edge_of(points, at))
  claim every i in at..points.size { line.is_under(points[i].x, points[i].y) }
  decreases points.size - at

  if at < points.size - 1 { under_right(line, points, at + 1) }
}

proof fn slopes_chain(line: Line, flatter: Slope, steeper: Slope) {
  require line.run > 0, flatter.is_less_than(steeper)
  claim if line.is_at_least(steeper) { line.is_at_least(flatter) }
  claim if line.is_at_most(flatter) { line.is_at_most(steeper) }
}

// Each edge is at least as steep as those before it.
proof fn edges_steepen(line: Line, points: [Point], from: Int, to: Int) {
  require is_convex(points), 0 <= from <= to < points.size - 1, line.run > 0
  claim if line.is_at_least(edge_of(points, to)) { line.is_at_least(edge_of(points, from)) }
  claim if line.is_at_most(edge_of(points, from)) { line.is_at_most(edge_of(points, to)) }
  decreases to - from

  if from < to { edges_steepen(line, points, from + 1, to) }
}

// A trimmed hull has a line in range that rests on it along its first ray, its last or any edge.
pub proof fn supports(points: [Point], slopes: SlopeRange, at: Int, slope: Slope) {
  require is_convex(points), is_trimmed(points, slopes), slopes.is_ordered(), 0 <= at < points.size
  require (at == 0 and slope == slopes.low)
    or (at > 0 and slope == edge_of(points, at - 1))
    or (at == points.size - 1 and slopes.high == some(slope))
  claim slopes.allows(slope.through(points[at])) and is_under_all(slope.through(points[at]), points)

  line = slope.through(points[at])
  if at > 0 and slope == edge_of(points, at - 1) {
    edges_steepen(line, points, 0, at - 1)
    edges_steepen(line, points, at - 1, points.size - 2)
    if slopes.high is some(high) { slopes_chain(line, edge_of(points, points.size - 2), high) }
  }

  rests_on(line, points, at)
}

// If every slope in range can pass between a floor and each end of a trimmed hull, a line in range
// that's under the floor is under the whole hull.
pub proof fn ends_suffice(line: Line, points: [Point], slopes: SlopeRange, floor: Point) {
  require is_convex(points), is_trimmed(points, slopes), slopes.is_ordered(), points.size > 0
  require every other: Line {
    if slopes.allows(other) {
      other.can_pass_between(points[0], floor)
        and other.can_pass_between(points[points.size - 1], floor)
    }
  }

  require slopes.allows(line), line.is_under(floor.x, floor.y)
  claim is_under_all(line, points)

  last = points[points.size - 1]
  prove every i in 0..points.size { line.is_under(points[i].x, points[i].y) } by {
    if points[i].x <= floor.x {
      flattest = slopes.low.through(floor)
      rests_on(flattest, points, 0)
    } else if slopes.high is some(high) {
      steepest = high.through(floor)
      rests_on(steepest, points, points.size - 1)
      stays_under(line, floor, high, points[i].x, points[i].y)
    } else {
      // With no upper limit, some slope would be too steep to pass under the last point.
      prove last.x >= points[i].x
      too_steep = Line { rise: 4 * max_coordinate, run: 1, base: 0 }
      prove slopes.allows(too_steep)
    }
  }
}

// The highest line that has the same slope as this one, and is under all the points.
pub spec fn resting(line: Line, points: [Point]) -> Line {
  claim result.rise == line.rise and result.run == line.run and is_under_all(result, points)
  claim points.size == 0 or any point in points { result.is_over(point.x, point.y) }

  last = points.last() else return line
  base = last.y * line.run - line.rise * last.x
  others = resting(line, points[..points.size - 1])
  if points.size > 1 and others.base < base { others } else { Line { ..line, base } }
}

// Whether a line is strictly over points[at], and under all the others.
pub spec fn is_over_only(line: Line, points: [Point], at: Int) -> Bool {
  every i, point in points { line.is_under(point.x, point.y) == (i != at) }
}

// A line through a point of a trimmed hull, whose slope is in range and strictly between those of
// the point's edges.
spec fn tangent(points: [Point], slopes: SlopeRange, at: Int) -> Line {
  require is_convex(points), is_trimmed(points, slopes), slopes.is_ordered(), 0 <= at < points.size

  point = points[at]
  if at == 0 { return slopes.low.through(point) }
  if at < points.size - 1 {
    return slope_between(points[at - 1], points[at + 1]).through(point)
  }

  if slopes.high is some(high) { return high.through(point) }
  Line { rise: 4 * max_coordinate, run: 1, base: point.y - 4 * max_coordinate * point.x }
}

proof fn tangent_is_in_range(points: [Point], slopes: SlopeRange, at: Int) {
  require is_convex(points), is_trimmed(points, slopes), slopes.is_ordered(), 0 <= at < points.size
  claim slopes.allows(tangent(points, slopes, at))

  if 0 < at < points.size - 1 {
    line = tangent(points, slopes, at)
    prove line.is_at_least(edge_of(points, at - 1)) and line.is_at_most(edge_of(points, at))
    edges_steepen(line, points, 0, at - 1)
    edges_steepen(line, points, at, points.size - 2)
  }
}

// A line that's over a point, and strictly under its neighbor, is strictly under those further on.
proof fn falls_away(line: Line, points: [Point], at: Int, other: Int) {
  require is_convex(points),
    line.run > 0,
    0 <= at < points.size,
    0 <= other < points.size,
    other != at
  require line.is_over(points[at].x, points[at].y)
  require at == 0 or not line.is_over(points[at - 1].x, points[at - 1].y)
  require at == points.size - 1 or not line.is_over(points[at + 1].x, points[at + 1].y)
  claim not line.is_over(points[other].x, points[other].y)

  if other < at - 1 {
    any_three(points, other, at - 1, at)
    over_corner(line, points[other], points[at - 1], points[at])
  } else if other > at + 1 {
    any_three(points, at, at + 1, other)
    over_corner(line, points[at], points[at + 1], points[other])
  }
}

// A line that's over both ends of a corner is over its middle.
proof fn over_corner(line: Line, left: Point, middle: Point, right: Point) {
  require line.run > 0, left.x < middle.x < right.x, is_corner(left, middle, right)
  claim if line.is_over(left.x, left.y) and line.is_over(right.x, right.y) {
    line.is_over(middle.x, middle.y)
  } by {
    under_edge(line.mirrored(), right.mirrored(), left.mirrored(), -middle.x, -middle.y)
  }
}

// The tangent at a point, raised by too little to reach any other.
pub spec fn lifted_over(points: [Point], slopes: SlopeRange, at: Int) -> Line {
  require is_convex(points), is_trimmed(points, slopes), slopes.is_ordered(), 0 <= at < points.size
  claim slopes.allows(result) and is_over_only(result, points, at)

  line = tangent(points, slopes, at)
  proof tangent_is_in_range(points, slopes, at)
  prove line.rise * points[at].x + line.base == points[at].y * line.run
  prove at == 0 or not line.is_over(points[at - 1].x, points[at - 1].y)
  prove at == points.size - 1 or not line.is_over(points[at + 1].x, points[at + 1].y)
  prove every other in 0..points.size {
    if other != at { not line.is_over(points[other].x, points[other].y) }
  } by {
    falls_away(line, points, at, other)
  }

  Line { ..line, base: line.base + 1 }
}
