// The ceilings of the one-way messages that aren't old yet. Only requests make a time old, so there
// can be any number of these, and the ones that limit no path can't wait until then to be dropped.
//
// Many can still be left. But from one side, some ceilings limit a path just as their hull does. So
// they're kept in a tree of hulls, and a question about x only opens the hulls that reach over x.

import ./fence { Fence }
import ./geometry { Coordinate, Point }
import ./hull { Hull }
import ./path { Path }
import ./wander { Wander }

// New ceilings are gathered until there are this many, and then sifted together.
const batch_size = 64

// The hull of the `covers` bundles that come just before this one. If that's 0, it's a batch.
type Bundle { points: List<Point>, covers: Size }

pub type Backlog { loose: Fence, bundles: List<Bundle> }

pub fn Backlog.new() -> Backlog { Backlog { loose: Fence.new(), bundles: [] } }

// The ceilings that are left of the horizon are distant. Sooner or later only their hull is kept,
// so they may limit a path less at distant times, but no less at any other.
pub fn Backlog.add(edit self, point: Point, wander: Wander, horizon: Coordinate? = none) {
  claim every path: Path {
    if (old self).clears(path) and path.is_under(point.x, point.y) { @clears(path) }
  }

  @loose.insert(point)
  if @loose.points.size < batch_size { return }

  // The last few may yet be outdone by the next ones, so a batch that's mostly gone stays loose.
  @loose.sift(wander)
  if @loose.points.size < batch_size / 2 { return }
  @push_batch(@loose.points)
  @loose = Fence.new()

  distant = @take_before(horizon else return)
  if not distant.is_empty() {
    @bundles.insert(0, Bundle { points: hull_of(distant), covers: 0 })
  }
}

// Joins the last two trees until the earlier is the larger, so that there are only a few.
fn Backlog.push_batch(edit self, points: [Point]) {
  claim every path: Path {
    if (old self).clears(path) and path.is_under_all(points) { @clears(path) }
  }

  @bundles.push(Bundle { points, covers: 0 })
  var last = Bundle { points: hull_of(points), covers: 1 }
  while @bundles.get(@bundles.size - 1 - last.covers) is some(previous)
      and previous.covers <= last.covers {
    decreases @bundles.size - last.covers

    covers = previous.covers + last.covers + 2
    joined = Bundle { points: hull_of(previous.points + copy last.points), covers }
    @bundles.push(replace(edit last, joined))
  }

  @bundles.push(last)
}

// Removes the ceilings that are left of x, and returns them.
pub fn Backlog.take_before(edit self, x: Coordinate) -> List<Point> {
  claim every path: Path {
    if (old self).clears(path) { @clears(path) and path.is_under_all(result) }
  }

  // A hull has its leftmost ceiling. So each one that's left still has all the bundles it covers.
  @bundles.retain(bundle => bundle.covers == 0 or not bundle.starts_before(x))

  var taken = @loose.points.filter(point => point.x < x)
  @loose.drop_before(x)
  for edit bundle in @bundles {
    taken.append(bundle.points.filter(point => point.x < x))
    bundle.points.retain(point => point.x >= x)
  }

  @bundles.retain(bundle => not bundle.points.is_empty())
  taken
}

// Some of the ceilings, which limit a path's height at x as much as all of them do.
pub fn Backlog.seen_from(self, x: Coordinate) -> List<Point> {
  claim every path: Path {
    if @clears(path) { path.is_under_all(result) }
  }

  var seen = copy @loose.points, left = @bundles.size
  while left > 0 {
    decreases left

    left -= 1
    bundle = @bundles[left]
    if bundle.covers == 0 or not (bundle.starts_before(x) and bundle.ends_after(x)) {
      seen.extend(bundle.points)
      left -= bundle.covers
    }
  }

  seen
}

// This leaves out the hulls, whose points are copies.
pub fn Backlog.point_count(self) -> Size {
  batched = @bundles.sum(bundle => i128(if bundle.covers == 0 { bundle.points.size } else { 0 }))
  Size.of(@loose.points.size + batched) else panic("the points are all in memory")
}

fn Bundle.starts_before(self, x: Coordinate) -> Bool { @points.any(point => point.x < x) }
fn Bundle.ends_after(self, x: Coordinate) -> Bool { @points.any(point => point.x > x) }

fn hull_of(points: [Point]) -> List<Point> {
  claim every kept in result { points.has(kept) }

  var hull = Hull.new()
  for point in points { hull.insert(point) }
  points.filter(point => hull.has(point))
}

// Whether a path passes on or under every ceiling.
pub spec fn Backlog.clears(self, path: Path) -> Bool {
  path.is_under_all(@loose.points) and every bundle in @bundles { path.is_under_all(bundle.points) }
}
