// Facts about lines that the proofs in this folder share. None of this is compiled.

import ./geometry { Line, Point, Slope, slope_between }

// A line that's under a point stays under a ray that leaves the point in a direction that takes it
// no closer. (x, y) is on or over that ray.
pub proof fn stays_under(line: Line, point: Point, slope: Slope, x: Int, y: Int) {
  require line.run > 0, line.is_under(point.x, point.y)
  require slope.rise * (x - point.x) <= (y - point.y) * slope.run
  require (x >= point.x and line.is_at_most(slope)) or (x <= point.x and line.is_at_least(slope))
  claim line.is_under(x, y)

  prove line.rise * slope.run * (x - point.x) <= slope.rise * line.run * (x - point.x)

  mul_monotonic(slope.rise * (x - point.x), (y - point.y) * slope.run, line.run)
  prove line.rise * (x - point.x) <= (y - point.y) * line.run
}

// A line that's under both ends of an edge is under all of it. (x, y) is on or over the edge.
pub proof fn under_edge(line: Line, left: Point, right: Point, x: Int, y: Int) {
  require line.run > 0, line.is_under(left.x, left.y), line.is_under(right.x, right.y)
  require left.x < right.x, left.x <= x <= right.x
  require (right.y - left.y) * (x - right.x) <= (y - right.y) * (right.x - left.x)
  claim line.is_under(x, y)

  edge = slope_between(left, right)
  stays_under(line, if line.is_at_most(edge) { left } else { right }, edge, x, y)
}
