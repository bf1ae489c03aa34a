// The corners of some ceilings' hull, which limit a path as all of them do at any time after them.
// An aging crystal adds corners without end, so unlike a Hull, this takes one anywhere in
// logarithmic time.

import ./geometry { Point, slope_between }
import ./hull { Hull }
import ./path { Path }
import ./tree { Tree }
import ./view { View }

pub type Outline { pub readonly corners: Tree }

pub fn Outline.new() -> Outline { Outline { corners: Tree.new() } }

// The ceilings should be in order, apart from a few.
pub fn Outline.add_all(edit self, points: [Point]) {
  claim every path: Path {
    if (old @corners).clears(path) and path.is_under_all(points) { @corners.clears(path) }
  }

  // Most are no corners even among themselves, and this is the quicker way to see that.
  var hull = Hull.new()
  for point in points { hull.insert(point) }
  for point in points {
    if hull.has(point) { @add(point) }
  }
}

// A new corner takes the place of those between its tangents.
fn Outline.add(edit self, point: Point) {
  claim every path: Path {
    if (old @corners).clears(path) and path.is_under(point.x, point.y) { @corners.clears(path) }
  }

  var view = View.from(point)
  @corners.show(edit view)
  if view.middle is some(twin) and twin.y <= point.y { return }
  if (view.left, view.right) is (some(left), some(right))
      and slope_between(left, right).lift(left, point) >= 0 {
    return
  }

  first = if view.left is some(left) { left.x + 1 } else { point.x }
  last = if view.right is some(right) { right.x - 1 } else { point.x }
  _ = @corners.remove(first, last)
  @corners.insert(point)
}

// Removes the corners whose x is from `first` to `last`, and returns them in order.
pub fn Outline.remove(edit self, first: Int, last: Int) -> List<Point> {
  claim every path: Path {
    if (old @corners).clears(path) { @corners.clears(path) and path.is_under_all(result) }
  }

  @corners.remove(first, last)
}
