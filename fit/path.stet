// The definitions that the claims about a wandering rate are written in. None of this is compiled.

import ./geometry { Coordinate, Line, Point, max_coordinate }

// The rates from slowest / run to fastest / run. Its numbers can be any size.
pub spec data Pace { slowest: Int, fastest: Int, run: Int }

pub spec fn Pace.slow_line(self) -> Line { Line { rise: @slowest, run: @run, base: 0 } }
pub spec fn Pace.fast_line(self) -> Line { Line { rise: @fastest, run: @run, base: 0 } }

// Whether the fastest rate is at most the slowest times factor / 1,000,000,000.
pub spec fn Pace.is_within(self, factor: Int) -> Bool {
  @run > 0 and @fastest * 1_000_000_000 <= @slowest * factor
}

// Whether some path with these rates is under the ceiling and over the floor.
internal spec fn Pace.can_pass_between(self, ceiling: Point, floor: Point) -> Bool {
  if floor.x < ceiling.x {
    @slow_line().can_pass_between(ceiling, floor)
  } else {
    @fast_line().can_pass_between(ceiling, floor)
  }
}

// A path's height at each whole x, from the least Coordinate up, times its pace's run. No point is
// anywhere else, so what it does in between doesn't matter.
pub spec data Path { pace: Pace, heights: List<Int> }

pub spec fn Path.height_at(self, x: Int) -> Int { @heights.get(x + max_coordinate) else 0 }

// "Under" and "over" both include touching, as they do for a line.
pub spec fn Path.is_under(self, x: Int, y: Int) -> Bool { @height_at(x) <= y * @pace.run }
pub spec fn Path.is_over(self, x: Int, y: Int) -> Bool { @height_at(x) >= y * @pace.run }

internal spec fn Path.is_under_all(self, points: [Point]) -> Bool {
  every point in points { @is_under(point.x, point.y) }
}

pub spec fn Path.keeps_its_pace(self) -> Bool {
  opaque

  every x in -max_coordinate..max_coordinate {
    @pace.slowest <= @height_at(x + 1) - @height_at(x) <= @pace.fastest
  }
}

// A path's average rate is from its slowest to its fastest.
internal proof fn Path.rises(self, from: Coordinate, to: Coordinate) {
  require @keeps_its_pace(), from <= to
  claim @pace.slowest * (to - from) <= @height_at(to) - @height_at(from)
  claim @height_at(to) - @height_at(from) <= @pace.fastest * (to - from)
  decreases to - from

  if from < to { @rises(from, to - 1) }
}

// Where a path is at one x. Unlike a whole path, that's easy to mirror.
pub spec data Spot { pace: Pace, x: Int, height: Int }

internal spec fn Path.spot(self, x: Int) -> Spot { Spot { pace: @pace, x, height: @height_at(x) } }

pub spec fn Spot.mirrored(self) -> Spot { Spot { pace: @pace, x: -@x, height: -@height } }

// Whether some path through this spot is under a ceiling.
pub spec fn Spot.clears(self, ceiling: Point) -> Bool {
  if ceiling.x < @x {
    @height <= ceiling.y * @pace.run + @pace.fastest * (@x - ceiling.x)
  } else {
    @height <= ceiling.y * @pace.run + @pace.slowest * (@x - ceiling.x)
  }
}

internal proof fn Path.clears_from(self, x: Coordinate, ceiling: Point) {
  require @keeps_its_pace(), @is_under(ceiling.x, ceiling.y)
  claim @spot(x).clears(ceiling)

  @rises(min(x, ceiling.x), max(x, ceiling.x))
}

internal proof fn Path.clears_in_the_mirror(self, x: Coordinate, floor: Point) {
  require @keeps_its_pace(), @is_over(floor.x, floor.y)
  claim @spot(x).mirrored().clears(floor.mirrored())

  @rises(min(x, floor.x), max(x, floor.x))
}

internal proof fn Path.passes_between(self, ceiling: Point, floor: Point) {
  require @keeps_its_pace(), @is_under(ceiling.x, ceiling.y), @is_over(floor.x, floor.y)
  claim @pace.can_pass_between(ceiling, floor)
  claim @pace.can_pass_between(floor.mirrored(), ceiling.mirrored())

  @rises(min(ceiling.x, floor.x), max(ceiling.x, floor.x))
}
