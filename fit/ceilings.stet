// A corridor's ceilings. Each is kept in one of three stores, and only this file moves it.
//
// - The fence takes the replies, and the ceiling that begins an epoch, even if that's a one-way
//   message's. The history keeps these few enough for a list.
// - The backlog takes the other one-way messages, of which there can be any number.
// - The outline takes the ceilings that grow old, from both of those, and keeps only the corners
//   that still limit a newer time. One-way messages can leave too many of them for a list.
//
// Exchanges alone take a quicker way. A question about the backlog or the outline goes through a
// series of views, each of which passes over the fence again, while a fence can answer by itself.
// So for as long as those two are empty, old ceilings stay in the fence, and it's asked directly.

import ./backlog { Backlog }
import ./fence { Fence, max_height }
import ./geometry { Coordinate, Point, max_coordinate }
import ./outline { Outline }
import ./path { Path }
import ./view { View }
import ./wander { Wander }

pub type Ceilings { fence: Fence, backlog: Backlog, outline: Outline }

pub fn Ceilings.new() -> Ceilings {
  claim every path: Path { result.clears(path) }

  Ceilings { fence: Fence.new(), backlog: Backlog.new(), outline: Outline.new() }
}

// An epoch's first ceiling, from either kind of message.
pub fn Ceilings.starting_with(first: Point) -> Ceilings {
  claim every path: Path {
    if path.is_under(first.x, first.y) { result.clears(path) }
  }

  var ceilings = Ceilings.new()
  ceilings.fence.insert(first)
  ceilings
}

// Only an exchange makes a time old, so this is when ceilings leave the backlog.
pub fn Ceilings.add_reply(edit self, reply: Point, old_before: Coordinate?) {
  claim every path: Path {
    if (old self).clears(path) and path.is_under(reply.x, reply.y) { @clears(path) }
  }

  @fence.insert(reply)
  if old_before is some(edge) { @outline.add_all(@backlog.take_before(edge)) }
}

// The ceiling mustn't be old.
pub fn Ceilings.add_one_way(edit self, point: Point, wander: Wander, distant_before: Coordinate?) {
  claim every path: Path {
    if (old self).clears(path) and path.is_under(point.x, point.y) { @clears(path) }
  }

  @backlog.add(point, wander, distant_before)
}

// Drops the old ceilings that put no limit on a path's height at any x that isn't old. Unless it
// can take the quicker way, this is when ceilings leave the fence.
pub fn Ceilings.forget(edit self, old_before: Coordinate, wander: Wander) {
  claim every path: Path {
    if (old self).clears(path) { @clears(path) }
  }

  // From old ceilings, the highest path leaves at its fastest rate.
  if @are_all_in_the_fence() {
    @fence.forget(point => old_before - point.x, wander.fastest, wander)
    return
  }

  @outline.add_all(@fence.take_before(old_before))
  @outline.forget(wander, corner => view_of(@fence, @backlog, View.from(corner)).right)
}

fn Ceilings.are_all_in_the_fence(self) -> Bool { @backlog.is_empty() and @outline.is_empty() }

// The few ceilings that a view picks.
pub fn Ceilings.picked_by(self, start: View) -> Fence {
  claim every path: Path {
    if @clears(path) and start.clears(path) { path.is_under_all(result.points) }
  }

  var view = view_of(@fence, @backlog, start)
  @outline.show(edit view)
  Fence.of(view.points())
}

// This leaves out the outline, so that it can be used while that's being changed.
fn view_of(fence: Fence, backlog: Backlog, start: View) -> View {
  claim every path: Path {
    if path.is_under_all(fence.points) and backlog.clears(path) and start.clears(path) {
      result.clears(path)
    }
  }

  var view = copy start
  view.look_at(fence.points)
  backlog.show(edit view)
  view
}

// The greatest height at x, rounded up, of a path that's under the ceilings and has these rates.
// Returns none if there's no limit.
pub fn Ceilings.highest_at(self, x: Coordinate, wander: Wander) -> i128? {
  claim never panics
  claim terminates
  claim every path: Path {
    if path.keeps_its_pace() and wander.allows(path.pace) and @clears(path) and result is some(y) {
      path.is_under(x, y)
    }
  }

  claim if result is some(y) { -max_height <= y <= max_height }

  if @are_all_in_the_fence() { return highest_under(@fence, x, wander) }

  // As in a Fence, this is Newton's method. It looks from just under the least limit so far.
  top = View.from(Point { x, y: max_coordinate })
  var highest = try highest_under(@picked_by(top), x, wander)
  while Coordinate.of(highest - 1) is some(y) {
    decreases highest + max_coordinate

    lower = try highest_under(@picked_by(View.from(Point { x, y })), x, wander)
    if lower > y { return highest }
    highest = lower
  }

  // There's no point to look from out here, but nor can a pair of ceilings be the limit.
  along = View.along(x, wander.greatest_rate(), wander.least_rate())
  min(highest, try highest_under(@picked_by(along), x, wander))
}

// A fence's claims are about where a path is at one x. This says the same of the whole path.
fn highest_under(fence: Fence, x: Coordinate, wander: Wander) -> i128? {
  claim every path: Path {
    if path.keeps_its_pace()
        and wander.allows(path.pace)
        and path.is_under_all(fence.points)
        and result is some(y) {
      path.is_under(x, y)
    }
  } by {
    prove every point in fence.points { path.spot(x).clears(point) } by {
      path.clears_from(x, point)
    }

    prove fence.is_cleared_from(path.spot(x))
  }

  claim if result is some(y) { -max_height <= y <= max_height }

  fence.highest_at(x, wander)
}

pub fn Ceilings.point_count(self) -> Int {
  @fence.points.size + @backlog.point_count() + @outline.point_count()
}

// Whether a path passes on or under every ceiling.
pub spec fn Ceilings.clears(self, path: Path) -> Bool {
  path.is_under_all(@fence.points) and @backlog.clears(path) and @outline.clears(path)
}
