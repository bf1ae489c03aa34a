// The ceilings of the one-way messages that aren't old yet. Only requests make a time old, so there
// can be any number of these, and the ones that limit no path can't wait until then to be dropped.
// Many can still be left, so they're kept in a tree.

import ./fence { Fence }
import ./geometry { Coordinate, Point, max_coordinate }
import ./outline { Outline }
import ./path { Path }
import ./tree { Tree }
import ./view { View }
import ./wander { Wander }

// New ceilings are gathered until there are this many, and then sifted together.
const batch_size = 64

pub type Backlog { loose: Fence, sifted: Tree, distant: Outline }

pub fn Backlog.new() -> Backlog {
  Backlog { loose: Fence.new(), sifted: Tree.new(), distant: Outline.new() }
}

// The ceilings that are left of `distant_before` are distant. Sooner or later only their hull is
// kept, so they may limit a path less at distant times, but no less at any other.
pub fn Backlog.add(edit self, point: Point, wander: Wander, distant_before: Coordinate?) {
  claim every path: Path {
    if (old self).clears(path) and path.is_under(point.x, point.y) { @clears(path) }
  }

  @loose.insert(point)
  if @loose.points.size < batch_size { return }

  // The last few may yet be outdone by the next ones, so a batch that's mostly gone stays loose.
  @loose.sift(wander)
  if @loose.points.size < batch_size / 2 { return }
  for sifted in @loose.points { @sifted.insert(sifted) }
  @loose = Fence.new()
  if distant_before is some(x) { @distant.add_all(@sifted.remove(-max_coordinate, x - 1)) }
}

// Removes the ceilings that are left of x, and returns them.
pub fn Backlog.take_before(edit self, x: Coordinate) -> List<Point> {
  claim every path: Path {
    if (old self).clears(path) { @clears(path) and path.is_under_all(result) }
  }

  @distant.take_before(x) + @sifted.remove(-max_coordinate, x - 1) + @loose.take_before(x)
}

pub fn Backlog.show(self, edit view: View) {
  claim every path: Path {
    if @clears(path) and (old view).clears(path) { view.clears(path) }
  }

  view.look_at(@loose.points)
  @sifted.show(edit view)
  @distant.show(edit view)
}

pub fn Backlog.is_empty(self) -> Bool {
  @loose.points.is_empty() and @sifted.is_empty() and @distant.is_empty()
}

pub fn Backlog.point_count(self) -> Int {
  @loose.points.size + @sifted.point_count() + @distant.point_count()
}

// Whether a path passes on or under every ceiling.
pub spec fn Backlog.clears(self, path: Path) -> Bool {
  path.is_under_all(@loose.points) and @sifted.clears(path) and @distant.clears(path)
}
