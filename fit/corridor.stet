// The wandering paths that pass on or under every ceiling so far, and on or over every floor. Where
// x is old or distant, it may let more paths through, since it drops points that only matter there.

import ./ceilings { Ceilings }
import ./fence { Fence, max_height }
import ./geometry { Coordinate, Point }
import ./history { History, HistoryLength, Stream }
import ./messages { Request, Verdict }
import ./path { Path }
import ./view { View }
import ./wander { Wander }

// As in a Region, a floor is a ceiling once it's mirrored. The rates allow for every pair of a
// ceiling and a floor, and so each of them has a path that passes between the fences.
pub type Corridor {
  pub readonly wander: Wander,
  ceilings: Ceilings,
  mirrored_floors: Fence,
  history: History,
  stream: Stream,
}

pub fn Corridor.new(wander: Wander, history: HistoryLength) -> Corridor {
  claim every path: Path {
    result.has(path) == (path.keeps_its_pace() and wander.allows(path.pace))
  }

  Corridor {
    wander,
    ceilings: Ceilings.new(),
    mirrored_floors: Fence.new(),
    history: History.new(history),
    stream: Stream.new(history),
  }
}

// A corridor with one ceiling and no floor.
pub fn Corridor.under(wander: Wander, history: HistoryLength, ceiling: Point) -> Corridor {
  claim every path: Path {
    if path.keeps_its_pace() and wander.allows(path.pace) and path.is_under(ceiling.x, ceiling.y) {
      result.has(path)
    }
  }

  Corridor { ..Corridor.new(wander, history), ceilings: Ceilings.starting_with(ceiling) }
}

// Adds a request's floor and its reply's ceiling. If that would leave no path, it changes nothing.
pub fn Corridor.add_exchange(edit self, request: Request, reply: Point) -> Verdict {
  claim every path: Path {
    if (old self).has(path) and path.is_over(request.floor.x, request.floor.y) {
      result != :floor_misfit
        and if path.is_under(reply.x, reply.y) { result == :fits and @has(path) }
    }
  } by {
    (old self).lets_through(path, request.floor, reply)
  }

  Request { floor, arrival } = request
  mirrored_floor = floor.mirrored()
  ceilings = @ceilings.picked_by(View.from(floor))
  var wander = @wander.narrowed(mirrored_floor, ceilings.points) else return :floor_misfit
  wander = wander.narrowed(reply, @mirrored_floors.points) else return :ceiling_misfit
  wander = wander.narrowed(reply, [mirrored_floor]) else return :ceiling_misfit

  // An old exchange may contradict points that were dropped, so it can't be counted in full.
  if @is_old(min(arrival, reply.x)) { return :fits }

  @wander = wander
  @mirrored_floors.insert(mirrored_floor)
  @history.add(arrival)
  @ceilings.add_reply(reply, @history.old_before())
  @forget_old_points()
  :fits
}

// Adds a one-way message's ceiling. If that would leave no path, it changes nothing.
pub fn Corridor.add_one_way(edit self, ceiling: Point) -> Verdict {
  claim every path: Path {
    if (old self).has(path) and path.is_under(ceiling.x, ceiling.y) {
      result == :fits and @has(path)
    }
  } by {
    (old self).lets_under(path, ceiling)
  }

  wander = @wander.narrowed(ceiling, @mirrored_floors.points) else return :ceiling_misfit
  if @is_old(ceiling.x) { return :fits }

  @stream.add(ceiling.x)
  if @ceilings.picked_by(View.from(ceiling)).implies(ceiling, @wander) { return :fits }

  @wander = wander
  @ceilings.add_one_way(ceiling, wander, @stream.distant_before())
  @forget_old_points()
  :fits
}

fn Corridor.is_old(self, x: Coordinate) -> Bool { @history.old_before() is some(edge) and x < edge }

fn Corridor.forget_old_points(edit self) {
  claim every path: Path {
    if (old self).has(path) { @has(path) }
  }

  edge = @history.old_before() else return

  // From old floors, the lowest path leaves at its slowest rate.
  @mirrored_floors.forget(point => edge - point.mirrored().x, @wander.slowest, @wander)
  @ceilings.forget(edge, @wander)
}

// The greatest height of any path at x, rounded up, or none if there's no limit.
pub fn Corridor.highest_at(self, x: Coordinate) -> i128? {
  claim never panics
  claim terminates
  claim every path: Path {
    if @has(path) and result is some(y) { path.is_under(x, y) }
  }

  claim if result is some(y) { -max_height <= y <= max_height }

  @ceilings.highest_at(x, @wander)
}

// The least height of any path at x, rounded down, or none if there's no limit.
pub fn Corridor.lowest_at(self, x: Coordinate) -> i128? {
  claim every path: Path {
    if @has(path) and result is some(y) { path.is_over(x, y) }
  } by {
    prove every point in @mirrored_floors.points { path.spot(x).mirrored().clears(point) } by {
      path.clears_in_the_mirror(x, point.mirrored())
    }

    prove @mirrored_floors.is_cleared_from(path.spot(x).mirrored())
  }

  -(try @mirrored_floors.highest_at(-x, @wander))
}

pub fn Corridor.point_count(self) -> Int { @ceilings.point_count() + @mirrored_floors.points.size }

pub spec fn Corridor.has(self, path: Path) -> Bool {
  path.keeps_its_pace()
    and @wander.allows(path.pace)
    and @ceilings.clears(path)
    and every point in @mirrored_floors.points { path.is_over(-point.x, -point.y) }
}

// A path that fits a message has rates at which it can pass between that and each opposite point.
proof fn Corridor.lets_through(self, path: Path, request: Point, reply: Point) {
  require @has(path), path.is_over(request.x, request.y)
  claim every point in @ceilings.picked_by(View.from(request)).points {
    path.pace.can_pass_between(request.mirrored(), point.mirrored())
  } by {
    path.passes_between(point, request)
  }

  claim if path.is_under(reply.x, reply.y) {
    every point in @mirrored_floors.points { path.pace.can_pass_between(reply, point.mirrored()) }
  } by {
    @lets_under(path, reply)
  }

  claim if path.is_under(reply.x, reply.y) { path.pace.can_pass_between(reply, request) } by {
    path.passes_between(reply, request)
  }
}

proof fn Corridor.lets_under(self, path: Path, ceiling: Point) {
  require @has(path), path.is_under(ceiling.x, ceiling.y)
  claim every point in @mirrored_floors.points {
    path.pace.can_pass_between(ceiling, point.mirrored())
  } by {
    path.passes_between(ceiling, point.mirrored())
  }
}
