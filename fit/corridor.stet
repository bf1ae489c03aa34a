// The wandering paths that pass on or under every ceiling so far, and on or over every floor.

import ./fence { Fence }
import ./geometry { Coordinate, Point }
import ./wander { Wander }

pub type Message = request | reply

// As in a Region, a floor is a ceiling once it's mirrored. The rates allow for every pair of a
// ceiling and a floor, and so each of them has a path that passes between the fences.
pub type Corridor { pub readonly wander: Wander, ceilings: Fence, mirrored_floors: Fence }

pub fn Corridor.new(wander: Wander) -> Corridor {
  Corridor { wander, ceilings: Fence.new(), mirrored_floors: Fence.new() }
}

// A corridor with one ceiling and no floor.
pub fn Corridor.under(wander: Wander, reply: Point) -> Corridor {
  var corridor = Corridor.new(wander)
  corridor.ceilings.insert(reply)
  corridor
}

// Adds a request's floor and its reply's ceiling. If that would leave no path, it changes nothing,
// and returns the first of them that doesn't fit.
pub fn Corridor.add(edit self, request: Point, reply: Point) -> Message? {
  mirrored_request = request.mirrored()
  var wander = @wander.narrowed(mirrored_request, @ceilings.points) else return :request
  wander = wander.narrowed(reply, @mirrored_floors.points) else return :reply
  wander = wander.narrowed(reply, [mirrored_request]) else return :reply

  @wander = wander
  @mirrored_floors.insert(mirrored_request)
  @ceilings.insert(reply)
  none
}

// The greatest height of any path at x, rounded up, or none if there's no limit.
pub fn Corridor.highest_at(self, x: Coordinate) -> i128? { @ceilings.highest_at(x, @wander) }

// The least height of any path at x, rounded down, or none if there's no limit.
pub fn Corridor.lowest_at(self, x: Coordinate) -> i128? {
  -(try @mirrored_floors.highest_at(-x, @wander))
}

pub fn Corridor.point_count(self) -> Int { @ceilings.points.size + @mirrored_floors.points.size }
