// The lines that pass on or under every ceiling so far, and on or over every floor.

import ./geometry { Coordinate, Line, Point, SlopeRange }
import ./hull { Hull }
import ./lemmas { ends_suffice, is_trimmed, is_over_only, lifted_over, resting, rests_on }

// A floor is a ceiling once it's mirrored, so one kind of hull does for both. Both hulls are kept
// trimmed to the slopes, and each of those slopes has a line that passes between the hulls.
pub type Region { pub readonly slopes: SlopeRange, ceilings: Hull, mirrored_floors: Hull }

pub fn Region.new(slopes: SlopeRange) -> Region {
  claim if slopes.is_ordered() { result.is_consistent() }
  claim every line: Line { result.has(line) == slopes.allows(line) }
  claim result.point_count() == 0

  Region { slopes, ceilings: Hull.new(), mirrored_floors: Hull.new() }
}

// A region with one ceiling and no floor.
pub fn Region.under(slopes: SlopeRange, ceiling: Point) -> Region {
  var region = Region.new(slopes)
  if not region.add_ceiling(ceiling) { never }
  region
}

// Returns false if no line is left. The region is then half updated, and has to be replaced.
pub fn Region.add_ceiling(edit self, point: Point) -> Bool {
  claim if result and (old self).is_consistent() { @is_consistent() }
  claim if (old self).point_count() == 0 { result }
  claim every line: Line {
    (result and @has(line)) == ((old self).has(line) and line.is_under(point.x, point.y))
  }

  add_point(edit @ceilings, edit @mirrored_floors, edit @slopes, point)
}

// Returns false if no line is left, as add_ceiling does.
pub fn Region.add_floor(edit self, point: Point) -> Bool {
  claim if result and (old self).is_consistent() { @is_consistent() }
  claim every line: Line {
    (result and @has(line)) == ((old self).has(line) and line.is_over(point.x, point.y))
  }

  claim if result and (old self).is_consistent() {
    any line: Line { @has(line) }
  } by {
    @reaches_its_slopes()
  }

  add_point(edit @mirrored_floors, edit @ceilings, edit @slopes, point.mirrored())
}

fn add_point(edit own: Hull, edit opposite: Hull, edit slopes: SlopeRange, point: Point) -> Bool {
  spec was_consistent = are_consistent(old own, old opposite, old slopes)

  claim if result and was_consistent { are_consistent(own, opposite, slopes) }
  claim if old opposite.points.size == 0 { result }
  claim every line: Line {
    (result and is_between(line, own, opposite, slopes))
      == (is_between(line, old own, old opposite, old slopes) and line.is_under(point.x, point.y))
  }

  // The steepest and flattest lines rest on the ends of the opposite hull. If they clear the new
  // point, so do the lines between them. Narrowing can uncover a new end, and then that's tried
  // too.
  while not opposite.points.is_empty() {
    invariant if was_consistent {
      slopes.is_ordered() and is_trimmed(opposite.points.items(), slopes)
    }

    invariant every line: Line {
      if slopes.allows(line) {
        (old slopes).allows(line)
          and opposite.clears(line.mirrored()) == (old opposite).clears(line.mirrored())
      }
    }

    invariant every line: Line {
      if line.is_under(point.x, point.y) {
        (slopes.allows(line) and opposite.clears(line.mirrored()))
          == ((old slopes).allows(line) and (old opposite).clears(line.mirrored()))
      }
    }

    first = opposite.points[0]
    last = opposite.points[opposite.points.size - 1]
    slopes = slopes.narrowed(point, first.mirrored()) else return false
    slopes = slopes.narrowed(point, last.mirrored()) else return false
    if not opposite.trim(slopes) { break }
  }

  prove every line: Line {
    if was_consistent and slopes.allows(line) and not line.is_under(point.x, point.y) {
      opposite.clears(line.mirrored())
    }
  } by {
    if opposite.points.size > 0 {
      ends_suffice(line.mirrored(), opposite.points.items(), slopes, point.mirrored())
    }
  }

  own.insert(point)
  own.trim(slopes)
  true
}

// The greatest height of any line at x, rounded up, or none if there's no limit.
pub fn Region.highest_at(self, x: Coordinate) -> i128? {
  claim every line: Line {
    if @has(line) and result is some(y) { line.is_under(x, y) }
  }

  claim if @is_consistent() and result is some(y) {
    any line: Line { @has(line) and not line.is_under(x, y - 1) }
  } by {
    touching_is_enough(@ceilings, @mirrored_floors, @slopes)
  }

  claim if @is_consistent() and result is none {
    any line: Line { @has(line) and not line.is_under(x, huge()) }
  } by {
    open_is_unlimited(@ceilings, @mirrored_floors, @slopes, x)
  }

  @ceilings.highest_at(x, @slopes)
}

// The least height of any line at x, rounded down, or none if there's no limit.
pub fn Region.lowest_at(self, x: Coordinate) -> i128? {
  claim every line: Line {
    if @has(line) and result is some(y) { line.is_over(x, y) }
  }

  claim if @is_consistent() and result is some(y) {
    any line: Line { @has(line) and not line.is_over(x, y + 1) }
  } by {
    touching_is_enough(@mirrored_floors, @ceilings, @slopes)
  }

  claim if @is_consistent() and result is none {
    any line: Line { @has(line) and not line.is_over(x, -huge()) }
  } by {
    open_is_unlimited(@mirrored_floors, @ceilings, @slopes, -x)
  }

  -(try @mirrored_floors.highest_at(-x, @slopes))
}

pub fn Region.point_count(self) -> Int { @ceilings.points.size + @mirrored_floors.points.size }

pub spec fn Region.has(self, line: Line) -> Bool {
  is_between(line, @ceilings, @mirrored_floors, @slopes)
}

spec fn is_between(line: Line, own: Hull, opposite: Hull, slopes: SlopeRange) -> Bool {
  slopes.allows(line) and own.clears(line) and opposite.clears(line.mirrored())
}

// Whether each point rules out a line that the slopes and all the other points would allow.
pub spec fn Region.needs_every_point(self) -> Bool {
  needs_all_of(@ceilings, @mirrored_floors, @slopes)
    and needs_all_of(@mirrored_floors, @ceilings, @slopes)
}

spec fn needs_all_of(own: Hull, opposite: Hull, slopes: SlopeRange) -> Bool {
  every at in 0..own.points.size {
    any line: Line {
      slopes.allows(line)
        and opposite.clears(line.mirrored())
        and is_over_only(line, own.points.items(), at)
    }
  }
}

pub spec fn Region.is_consistent(self) -> Bool {
  are_consistent(@ceilings, @mirrored_floors, @slopes)
}

// Both hulls are trimmed, and no line in range is both over a ceiling and under a floor.
spec fn are_consistent(own: Hull, opposite: Hull, slopes: SlopeRange) -> Bool {
  slopes.is_ordered()
    and is_trimmed(own.points.items(), slopes)
    and is_trimmed(opposite.points.items(), slopes)
    and every line: Line {
      if slopes.allows(line) { own.clears(line) or opposite.clears(line.mirrored()) }
    }
}

// A line in range that touches one hull clears the other, since it would if it were raised a
// little.
proof fn touching_is_enough(own: Hull, opposite: Hull, slopes: SlopeRange) {
  require are_consistent(own, opposite, slopes) or are_consistent(opposite, own, slopes)
  claim every line: Line {
    if slopes.allows(line) and own.is_touched_by(line) { opposite.clears(line.mirrored()) }
  } by {
    // This is raised by too little to get past a floor that the line is strictly under.
    raised = Line { rise: 2 * line.rise, run: 2 * line.run, base: 2 * line.base + 1 }
    prove slopes.allows(raised) and slopes.allows(raised.mirrored()) and not own.clears(raised)
  }
}

// This is more than the sum of any two Ints.
pub spec fn huge() -> Int { 1 << 64 }

// Where a hull is open, it doesn't keep the lines down.
proof fn open_is_unlimited(own: Hull, opposite: Hull, slopes: SlopeRange, x: Coordinate) {
  require are_consistent(own, opposite, slopes) or are_consistent(opposite, own, slopes)
  require own.is_open_at(x, slopes)
  claim any line: Line {
    is_between(line, own, opposite, slopes) and not line.is_under(x, huge())
  }

  if own.points.size == 0 {
    flattest = slopes.low.through(Point { x: 0, y: 0 })
    lowest = resting(flattest, opposite.points.items()).mirrored()
    raised = Line { ..lowest, base: max(lowest.base, huge() * lowest.run - lowest.rise * x + 1) }
    prove is_between(raised, own, opposite, slopes) and not raised.is_under(x, huge())
  } else {
    last = own.points[own.points.size - 1]
    steep = Line { rise: 2 * huge(), run: 1, base: last.y - 2 * huge() * last.x }
    rests_on(steep, own.points.items(), own.points.size - 1)
    touching_is_enough(own, opposite, slopes)
    prove is_between(steep, own, opposite, slopes) and not steep.is_under(x, huge())
  }
}

// Every slope in range is that of some line.
proof fn Region.has_a_parallel(self, to: Line) {
  require @is_consistent(), @slopes.allows(to)
  claim any line: Line { @has(line) and line.rise == to.rise and line.run == to.run }

  if @ceilings.points.size > 0 {
    touching_is_enough(@ceilings, @mirrored_floors, @slopes)
    prove @has(resting(to, @ceilings.points.items()))
  } else {
    prove @has(resting(to, @mirrored_floors.points.items()).mirrored())
  }
}

// Whether some line has the least slope, and some has the greatest, or else one is steeper than any
// Int.
pub spec fn Region.has_lines_at_both_ends(self) -> Bool {
  (any line: Line {
    @has(line) and line.rise == @slopes.low.rise and line.run == @slopes.low.run
  })
    and if @slopes.high is some(high) {
      any line: Line {
        @has(line) and line.rise == high.rise and line.run == high.run
      }
    } else {
      any line: Line { @has(line) and line.rise == huge() and line.run == 1 }
    }
}

pub proof fn Region.reaches_its_slopes(self) {
  require @is_consistent()
  claim @has_lines_at_both_ends()

  origin = Point { x: 0, y: 0 }
  @has_a_parallel(@slopes.low.through(origin))
  if @slopes.high is some(high) {
    @has_a_parallel(high.through(origin))
  } else {
    @has_a_parallel(Line { rise: huge(), run: 1, base: 0 })
  }
}

pub proof fn Region.keeps_no_spare_point(self) {
  about @needs_every_point()

  require @is_consistent()

  claim @needs_every_point()

  hull_has_no_spare_point(@ceilings, @mirrored_floors, @slopes)

  // The same goes for the floors, in the mirror.
  hull_has_no_spare_point(@mirrored_floors, @ceilings, @slopes)
}

proof fn hull_has_no_spare_point(own: Hull, opposite: Hull, slopes: SlopeRange) {
  require are_consistent(own, opposite, slopes) or are_consistent(opposite, own, slopes)
  claim needs_all_of(own, opposite, slopes)

  prove every at in 0..own.points.size {
    any line: Line {
      slopes.allows(line)
        and opposite.clears(line.mirrored())
        and is_over_only(line, own.points.items(), at)
    }
  } by {
    line = lifted_over(own.points.items(), slopes, at)
    prove slopes.allows(line.mirrored()) and not own.clears(line)
  }
}
