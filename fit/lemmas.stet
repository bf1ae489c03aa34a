// Facts about lines that the proofs in this folder share. None of this is compiled.

import ./geometry { Line, Point, Slope, slope_between }

// A line that's under a point stays under a ray that leaves the point in a direction that takes it
// no closer. (x, y) is on or over that ray.
pub proof fn stays_under(line: Line, point: Point, slope: Slope, x: Int, y: Int) {
  require line.run > 0, line.is_under(point.x, point.y)
  require slope.rise * (x - point.x) <= (y - point.y) * slope.run
  require (x >= point.x and line.is_at_most(slope)) or (x <= point.x and line.is_at_least(slope))
  claim line.is_under(x, y)

  prove line.rise * slope.run * (x - point.x) <= slope.rise * line.run * (x - point.x)

  mul_monotonic(slope.rise * (x - point.x), (y - point.y) * slope.run, line.run)
  prove line.rise * (x - point.x) <= (y - point.y) * line.run
}

// A line that's under both ends of an edge is under all of it. (x, y) is on or over the edge.
pub proof fn under_edge(line: Line, left: Point, right: Point, x: Int, y: Int) {
  require line.run > 0, line.is_under(left.x, left.y), line.is_under(right.x, right.y)
  require left.x < right.x, left.x <= x <= right.x
  require (right.y - left.y) * (x - right.x) <= (y - right.y) * (right.x - left.x)
  claim line.is_under(x, y)

  edge = slope_between(left, right)
  stays_under(line, if line.is_at_most(edge) { left } else { right }, edge, x, y)
}

// Whether the middle point is strictly under the edge between the other two.
pub spec fn is_corner(left: Point, middle: Point, right: Point) -> Bool {
  (middle.y - left.y) * (right.x - middle.x) < (right.y - middle.y) * (middle.x - left.x)
}

pub spec fn is_convex(points: [Point]) -> Bool {
  (every i in 1..points.size { points[i - 1].x < points[i].x })
    and every i in 1..points.size - 1 { is_corner(points[i - 1], points[i], points[i + 1]) }
}

// How the corners among four points, from left to right, follow from each other.
pub proof fn four_points(a: Point, b: Point, c: Point, d: Point) {
  require a.x < b.x < c.x < d.x
  claim if is_corner(a, b, c) and is_corner(b, c, d) { is_corner(a, b, d) and is_corner(a, c, d) }
  claim if is_corner(a, b, c) and is_corner(a, c, d) { is_corner(a, b, d) }
  claim if is_corner(a, b, d) and is_corner(b, c, d) { is_corner(a, c, d) }

  // Twice the signed area of each triangle.
  abc = (c.y - b.y) * (b.x - a.x) - (b.y - a.y) * (c.x - b.x)
  abd = (d.y - b.y) * (b.x - a.x) - (b.y - a.y) * (d.x - b.x)
  acd = (d.y - c.y) * (c.x - a.x) - (c.y - a.y) * (d.x - c.x)
  bcd = (d.y - c.y) * (c.x - b.x) - (c.y - b.y) * (d.x - c.x)
  prove abd * (c.x - b.x) == abc * (d.x - b.x) + bcd * (b.x - a.x)
  prove acd * (c.x - b.x) == abc * (d.x - c.x) + bcd * (c.x - a.x)
  prove abd * (c.x - a.x) == abc * (d.x - a.x) + acd * (b.x - a.x)
  prove acd * (d.x - b.x) == abd * (d.x - c.x) + bcd * (d.x - a.x)
}

pub proof fn convex_without(points: [Point], at: Int) {
  require is_convex(points), 0 <= at < points.size
  claim is_convex(points.without(at))

  if at >= 2 and at + 1 < points.size {
    four_points(points[at - 2], points[at - 1], points[at], points[at + 1])
  }

  if at >= 1 and at + 2 < points.size {
    four_points(points[at - 1], points[at], points[at + 1], points[at + 2])
  }
}

pub proof fn lowered(left: Point, middle: Point, lower: Point, right: Point) {
  require left.x < middle.x < right.x, lower.x == middle.x, lower.y < middle.y
  require is_corner(left, middle, right)
  claim is_corner(left, lower, right)
}
