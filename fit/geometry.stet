// Points and slopes in the plane where x is remote time and y is local time. Nothing here rounds.

// The sum or difference of two coordinates fits in an Int, so the product of two of those fits in
// an i128.
pub const max_coordinate = 4_600_000_000_000_000_000

pub type Coordinate = Int where -max_coordinate <= it <= max_coordinate
pub type Distance = Int where -2 * max_coordinate <= it <= 2 * max_coordinate

pub data Point { x: Coordinate, y: Coordinate }

// Reflects a point through the origin. That keeps every slope, and swaps "above" with "below".
pub fn Point.mirrored(self) -> Point { Point { x: -@x, y: -@y } }

// The fraction rise / run, which needn't be in its lowest terms.
pub data Slope { rise: Distance, run: Distance } where run > 0

pub fn slope_between(left: Point, right: Point) -> Slope {
  require left.x < right.x

  Slope { rise: right.y - left.y, run: right.x - left.x }
}

pub fn Slope.is_less_than(self, other: Slope) -> Bool {
  i128(@rise) * other.run < i128(other.rise) * @run
}

// The height at x of the line that has this slope and goes through a point, rounded up.
pub fn Slope.height_at(self, through: Point, x: Coordinate) -> i128 {
  claim (result - 1 - through.y) * @run < @rise * (x - through.x) <= (result - through.y) * @run

  through.y - (i128(@rise) * (through.x - x)).floor_div(@run)
}

// How far a point is over the line that has this slope and goes through another, times the run.
pub fn Slope.lift(self, through: Point, point: Point) -> i128 {
  i128(point.y - through.y) * @run - i128(point.x - through.x) * @rise
}

pub fn Slope.times_rounded_down(self, scale: Size) -> i128 {
  claim every line: Line {
    if line.run > 0 and line.is_at_least(self) { result * line.run <= line.rise * scale }
  }

  claim @rise * scale < (result + 1) * @run

  (i128(@rise) * scale).floor_div(@run)
}

pub fn Slope.times_rounded_up(self, scale: Size) -> i128 {
  claim every line: Line {
    if line.run > 0 and line.is_at_most(self) { line.rise * scale <= result * line.run }
  }

  claim (result - 1) * @run < @rise * scale

  -(i128(-@rise) * scale).floor_div(@run)
}

// The slopes from low to high, including both. If high is none, there's no upper limit.
pub data SlopeRange { low: Slope, high: Slope? }

// Keeps the slopes at which a line can pass on or under the ceiling, and on or over the floor.
// Returns none if that leaves no slope.
pub fn SlopeRange.narrowed(self, ceiling: Point, floor: Point) -> SlopeRange? {
  claim if @is_ordered() and result is some(range) { range.is_ordered() }
  claim every line: Line {
    (result is some(range) and range.allows(line))
      == (@allows(line) and line.can_pass_between(ceiling, floor))
  }

  if floor.x < ceiling.x {
    @at_most(slope_between(floor, ceiling))
  } else if ceiling.x < floor.x {
    @at_least(slope_between(ceiling, floor))
  } else if floor.y <= ceiling.y {
    self
  } else {
    none
  }
}

fn SlopeRange.at_most(self, limit: Slope) -> SlopeRange? {
  claim every line: Line {
    (result is some(range) and range.allows(line)) == (@allows(line) and line.is_at_most(limit))
  }

  if limit.is_less_than(@low) { return none }
  if @high is some(high) and not limit.is_less_than(high) { return self }
  SlopeRange { low: @low, high: limit }
}

fn SlopeRange.at_least(self, limit: Slope) -> SlopeRange? {
  claim every line: Line {
    (result is some(range) and range.allows(line)) == (@allows(line) and line.is_at_least(limit))
  }

  if @high is some(high) and high.is_less_than(limit) { return none }
  if not @low.is_less_than(limit) { return self }
  SlopeRange { low: limit, high: @high }
}

// The claims are written in terms of these definitions, which are never compiled.

// The line y = (rise * x + base) / run. Its numbers can be any size.
pub spec data Line { rise: Int, run: Int, base: Int }

internal spec fn Line.mirrored(self) -> Line { Line { rise: @rise, run: @run, base: -@base } }

// "Under" and "over" both include touching.
pub spec fn Line.is_under(self, x: Int, y: Int) -> Bool { @rise * x + @base <= y * @run }
pub spec fn Line.is_over(self, x: Int, y: Int) -> Bool { @rise * x + @base >= y * @run }

internal spec fn Line.is_at_least(self, slope: Slope) -> Bool {
  slope.rise * @run <= @rise * slope.run
}

internal spec fn Line.is_at_most(self, slope: Slope) -> Bool {
  @rise * slope.run <= slope.rise * @run
}

// Whether some line with the same slope is under the ceiling and over the floor.
internal spec fn Line.can_pass_between(self, ceiling: Point, floor: Point) -> Bool {
  @rise * (ceiling.x - floor.x) <= (ceiling.y - floor.y) * @run
}

pub spec fn SlopeRange.allows(self, line: Line) -> Bool {
  line.run > 0 and line.is_at_least(@low) and if @high is some(high) { line.is_at_most(high) }
}

pub spec fn SlopeRange.is_ordered(self) -> Bool {
  if @high is some(high) { @low.rise * high.run <= high.rise * @low.run }
}

pub spec fn Slope.through(self, point: Point) -> Line {
  Line { rise: @rise, run: @run, base: point.y * @run - @rise * point.x }
}
