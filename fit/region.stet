// The lines that pass on or under every ceiling so far, and on or over every floor.

import ./geometry { Coordinate, Line, Point, SlopeRange }
import ./hull { Hull }

// A floor is a ceiling once it's mirrored, so one kind of hull does for both. Both hulls are kept
// trimmed to the slopes, and each of those slopes has a line that passes between the hulls.
pub type Region { pub readonly slopes: SlopeRange, ceilings: Hull, mirrored_floors: Hull }

pub fn Region.new(slopes: SlopeRange) -> Region {
  claim every line: Line { result.has(line) == slopes.allows(line) }
  claim result.point_count() == 0

  Region { slopes, ceilings: Hull.new(), mirrored_floors: Hull.new() }
}

// Returns false if no line is left. The region is then half updated, and has to be replaced.
pub fn Region.add_ceiling(edit self, point: Point) -> Bool {
  claim if (old self).point_count() == 0 { result }
  claim every line: Line {
    (result and @has(line)) == ((old self).has(line) and line.is_under(point.x, point.y))
  }

  add_point(edit @ceilings, edit @mirrored_floors, edit @slopes, point)
}

// Returns false if no line is left, as add_ceiling does.
pub fn Region.add_floor(edit self, point: Point) -> Bool {
  claim every line: Line {
    (result and @has(line)) == ((old self).has(line) and line.is_over(point.x, point.y))
  }

  add_point(edit @mirrored_floors, edit @ceilings, edit @slopes, point.mirrored())
}

fn add_point(edit own: Hull, edit opposite: Hull, edit slopes: SlopeRange, point: Point) -> Bool {
  claim if old opposite.points.size == 0 { result }
  claim every line: Line {
    (result and is_between(line, own, opposite, slopes))
      == (is_between(line, old own, old opposite, old slopes) and line.is_under(point.x, point.y))
  }

  // The steepest and flattest lines rest on the ends of the opposite hull. If they clear the new
  // point, so do the lines between them. Narrowing can uncover a new end, and then that's tried
  // too.
  while not opposite.points.is_empty() {
    invariant every line: Line {
      if line.is_under(point.x, point.y) {
        (slopes.allows(line) and opposite.clears(line.mirrored()))
          == ((old slopes).allows(line) and (old opposite).clears(line.mirrored()))
      }
    }

    first = opposite.points[0]
    last = opposite.points[opposite.points.size - 1]
    slopes = slopes.narrowed(point, first.mirrored()) else return false
    slopes = slopes.narrowed(point, last.mirrored()) else return false
    if not opposite.trim(slopes) { break }
  }

  own.insert(point)
  own.trim(slopes)
  true
}

// The greatest height of any line at x, rounded up, or none if there's no limit.
pub fn Region.highest_at(self, x: Coordinate) -> i128? {
  claim every line: Line {
    if @has(line) and result is some(y) { line.is_under(x, y) }
  }

  @ceilings.highest_at(x, @slopes)
}

// The least height of any line at x, rounded down, or none if there's no limit.
pub fn Region.lowest_at(self, x: Coordinate) -> i128? {
  claim every line: Line {
    if @has(line) and result is some(y) { line.is_over(x, y) }
  }

  -(try @mirrored_floors.highest_at(-x, @slopes))
}

pub fn Region.point_count(self) -> Int { @ceilings.points.size + @mirrored_floors.points.size }

pub spec fn Region.has(self, line: Line) -> Bool {
  is_between(line, @ceilings, @mirrored_floors, @slopes)
}

spec fn is_between(line: Line, own: Hull, opposite: Hull, slopes: SlopeRange) -> Bool {
  slopes.allows(line) and own.clears(line) and opposite.clears(line.mirrored())
}
