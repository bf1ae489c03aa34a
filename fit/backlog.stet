// The ceilings of the one-way messages that aren't old yet. Only requests make a time old, so there
// can be any number of these, and the ones that limit no path can't wait until then to be dropped.

import ./fence { Fence }
import ./geometry { Coordinate, Point }
import ./wander { Wander }

// New ceilings are gathered until there are this many, and then sifted together.
const batch_size = 64

pub type Backlog { loose: Fence, sifted: List<Point> }

pub fn Backlog.new() -> Backlog { Backlog { loose: Fence.new(), sifted: [] } }

pub fn Backlog.add(edit self, point: Point, wander: Wander) {
  @loose.insert(point)
  if @loose.points.size < batch_size { return }

  // The last few may yet be outdone by the next ones, so a batch that's mostly gone stays loose.
  @loose.sift(wander)
  if @loose.points.size < batch_size / 2 { return }
  @sifted.extend(@loose.points)
  @loose = Fence.new()
}

// Removes the ceilings that are left of x, and returns them.
pub fn Backlog.take_before(edit self, x: Coordinate) -> List<Point> {
  taken = @points().filter(point => point.x < x)
  @loose.drop_before(x)
  @sifted.retain(point => point.x >= x)
  taken
}

pub fn Backlog.points(self) -> List<Point> { @loose.points + @sifted }

pub fn Backlog.point_count(self) -> Int { @loose.points.size + @sifted.size }
