// Picks out the ceilings that matter to one question about x. That's at most three: the best one on
// each side, and the lowest at x itself.

import ./geometry { Coordinate, Point, slope_between }
import ./path { Path }
import ./ratio { Ratio }

// To ask whether a path can pass over some height, the best ceilings are that point's tangents. To
// ask how high it can get from one side, they're those that a line with that side's rate rests on.
type Aim = height(Coordinate) | rates(Ratio?, Ratio)

pub type View {
  pub readonly x: Coordinate,
  aim: Aim,
  pub readonly left: Point? = none,
  pub readonly middle: Point? = none,
  pub readonly right: Point? = none,
}
  claim if @left is some(point) { point.x < @x }
  claim if @right is some(point) { @x < point.x }

// If any ceilings keep every path from passing over the point, then this view's do. They also limit
// the rates of a path that's on or over it as much as all of them do.
pub fn View.from(point: Point) -> View { View { x: point.x, aim: :height(point.y) } }

// A rate of none is steeper than any.
pub fn View.along(x: Coordinate, left_rate: Ratio?, right_rate: Ratio) -> View {
  View { x, aim: :rates(left_rate, right_rate) }
}

pub fn View.look_at(edit self, points: [Point]) {
  claim every path: Path {
    if (old self).clears(path) and path.is_under_all(points) { @clears(path) }
  }

  for point in points {
    if point.x < @x {
      @left = @better(@left else point, point)
    } else if point.x > @x {
      @right = @better(@right else point, point)
    } else {
      @middle = @better(@middle else point, point)
    }
  }
}

fn View.better(self, a: Point, b: Point) -> Point {
  claim result == a or result == b

  if a.x == b.x {
    return if a.y < b.y { a } else { b }
  }

  (earlier, later) = if a.x < b.x { (a, b) } else { (b, a) }
  if @prefers_later(earlier, later) { later } else { earlier }
}

// Compares two ceilings on the same side of x. If they're as good as each other, a tangent is the
// further one, and a line rests on the later.
pub fn View.prefers_later(self, earlier: Point, later: Point) -> Bool {
  require earlier.x < later.x

  is_left = earlier.x < @x
  edge = slope_between(earlier, later)
  match @aim {
    :height(y) => is_left == (edge.lift(earlier, Point { x: @x, y }) > 0)
    :rates(left_rate, right_rate) => {
      rate = if is_left { left_rate else return true } else { right_rate }
      not rate.is_less_than(edge)
    }
  }
}

pub fn View.points(self) -> List<Point> {
  claim every path: Path {
    if @clears(path) { path.is_under_all(result) }
  }

  [@left, @middle, @right].filter_map(point => point)
}

// Whether a path passes on or under the ceilings that have been picked.
pub spec fn View.clears(self, path: Path) -> Bool {
  (if @left is some(point) { path.is_under(point.x, point.y) })
    and (if @middle is some(point) { path.is_under(point.x, point.y) })
    and if @right is some(point) { path.is_under(point.x, point.y) }
}
