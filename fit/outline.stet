// The corners of some ceilings' hull, which limit a path as all of them do at any time after them.
// An aging crystal adds corners without end, so unlike a Hull, this takes one anywhere in
// logarithmic time.

import ./fence { Fence }
import ./geometry { Coordinate, Point, max_coordinate, slope_between }
import ./hull { Hull }
import ./path { Path }
import ./ratio { Ratio }
import ./tree { Tree }
import ./view { View }
import ./wander { Wander }

pub type Outline { corners: Tree }

pub fn Outline.new() -> Outline { Outline { corners: Tree.new() } }

// The ceilings should be in order, apart from a few.
pub fn Outline.add_all(edit self, points: [Point]) {
  claim every path: Path {
    if (old self).clears(path) and path.is_under_all(points) { @clears(path) }
  }

  // Most are no corners even among themselves, and this is the quicker way to see that.
  var hull = Hull.new()
  for point in points { hull.insert(point) }
  for point in points {
    if hull.has(point) { @add(point) }
  }
}

// A new corner takes the place of those between its tangents.
fn Outline.add(edit self, point: Point) {
  claim every path: Path {
    if (old self).clears(path) and path.is_under(point.x, point.y) { @clears(path) }
  }

  var view = View.from(point)
  @corners.show(edit view)
  if view.middle is some(twin) and twin.y <= point.y { return }
  if (view.left, view.right) is (some(left), some(right))
      and slope_between(left, right).lift(left, point) >= 0 {
    return
  }

  first = if view.left is some(left) { left.x + 1 } else { point.x }
  last = if view.right is some(right) { right.x - 1 } else { point.x }
  _ = @corners.remove(first, last)
  @corners.insert(point)
}

// As in Fence.forget, drops the corners that put no limit on a path's height at any x that isn't
// old. They all have to be old. `newer` gives a corner's tangent among the ceilings that aren't.
pub fn Outline.forget(edit self, wander: Wander, newer: fn(Point) -> Point?) {
  claim every path: Path {
    if (old self).clears(path) { @clears(path) }
  }

  // The highest path leaves at its fastest rate, which is at least this.
  rate = Ratio.of(wander.fastest.low)
  var along = View.along(max_coordinate, rate, rate)
  @corners.show(edit along)
  if along.left is some(first) { _ = @corners.remove(-max_coordinate, first.x - 1) }

  // If the ceilings on either side keep every path under a corner, they do for all the newer ones.
  useless = @corners.first_corner_where(corner => {
    var view = View.from(corner)
    @corners.show(edit view)
    Fence.of([view.left, newer(corner)].filter_map(point => point)).implies(corner, wander)
  })

  if useless is some(corner) { _ = @corners.remove(corner.x, max_coordinate) }
}

// Removes the corners that are left of x, and returns them in order.
pub fn Outline.take_before(edit self, x: Coordinate) -> List<Point> {
  claim every path: Path {
    if (old self).clears(path) { @clears(path) and path.is_under_all(result) }
  }

  @corners.remove(-max_coordinate, x - 1)
}

pub fn Outline.show(self, edit view: View) {
  claim every path: Path {
    if @clears(path) and (old view).clears(path) { view.clears(path) }
  }

  @corners.show(edit view)
}

pub fn Outline.is_empty(self) -> Bool { @corners.is_empty() }

pub fn Outline.point_count(self) -> Size { @corners.point_count() }

// Whether a path passes on or under every corner.
pub spec fn Outline.clears(self, path: Path) -> Bool { @corners.clears(path) }
