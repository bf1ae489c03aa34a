// What fits an epoch's messages. Lines need fewer points and less time than paths that can bend, so
// they have their own case, for a rate that's fixed. No code outside this file tells the two apart.

import ./corridor { Corridor }
import ./fence { max_height }
import ./geometry { Coordinate, Line, Point, SlopeRange }
import ./history { HistoryLength }
import ./messages { Request, Verdict }
import ./path { Path }
import ./ratio { Factor, billion }
import ./region { Region }
import ./wander { Wander, never_falls }

pub type Fit = lines(Region) | paths(Corridor)

// What every epoch starts from. The fastest rate is at most the slowest times factor / billion.
pub type Limits { slopes: SlopeRange, factor: Factor, history: HistoryLength }
  claim @slopes.is_ordered() and never_falls(@slopes)

pub fn Limits.new(slopes: SlopeRange, factor: Factor, history: HistoryLength) -> Limits {
  proved require slopes.is_ordered(), never_falls(slopes)

  Limits { slopes, factor, history }
}

fn Limits.is_straight(self) -> Bool { @factor == billion }
fn Limits.wander(self) -> Wander { Wander.new(@factor, @slopes) }

// A fit with no messages.
pub fn Fit.new(limits: Limits) -> Fit {
  if limits.is_straight() { return :lines(Region.new(limits.slopes)) }
  :paths(Corridor.new(limits.wander(), limits.history))
}

// The fit that an epoch begins with after a jump. It leaves out a request that contradicts the
// ceiling. It's inline so that the fit is built in its place.
pub inline fn Fit.starting_with(limits: Limits, request: Request?, ceiling: Point) -> Fit {
  claim result.is_straight() == limits.is_straight() and result.is_consistent()
  claim if limits.is_straight() {
    every line: Line {
      result.has_line(line)
        == (limits.slopes.allows(line)
          and line.is_under(ceiling.x, ceiling.y)
          and if request is some(kept) and can_meet_both(limits.slopes, kept.floor, ceiling) {
            line.is_over(kept.floor.x, kept.floor.y)
          })
    }
  }

  claim if not limits.is_straight() {
    every path: Path {
      if path.keeps_its_pace()
          and limits.wander().allows(path.pace)
          and path.is_under(ceiling.x, ceiling.y)
          and if request is some(kept) { path.is_over(kept.floor.x, kept.floor.y) } {
        result.has_path(path)
      }
    }
  }

  if limits.is_straight() {
    var region = Region.under(limits.slopes, ceiling)
    if request is some(kept) and not region.add_floor(kept.floor) {
      return :lines(Region.under(limits.slopes, ceiling))
    }

    return :lines(region)
  }

  if request is some(kept) {
    var corridor = Corridor.new(limits.wander(), limits.history)
    if corridor.add_exchange(kept, ceiling) == :fits { return :paths(corridor) }
  }

  :paths(Corridor.under(limits.wander(), limits.history, ceiling))
}

// Unless the exchange fits, this may be left half updated, and has to be replaced.
pub fn Fit.add_exchange(edit self, request: Request, reply: Point) -> Verdict {
  match edit self {
    :lines(region) => {
      if not region.add_floor(request.floor) { return :floor_misfit }
      if region.add_ceiling(reply) { :fits } else { :ceiling_misfit }
    }
    :paths(corridor) => corridor.add_exchange(request, reply)
  }
}

// The same for a one-way message.
pub fn Fit.add_one_way(edit self, ceiling: Point) -> Verdict {
  match edit self {
    :lines(region) => if region.add_ceiling(ceiling) { :fits } else { :ceiling_misfit }
    :paths(corridor) => corridor.add_one_way(ceiling)
  }
}

// The least height at x, rounded down, or none if there's no limit.
pub fn Fit.lowest_at(self, x: Coordinate) -> i128? {
  claim never panics
  claim if self is :lines(region) { result == region.lowest_at(x) }
  claim if self is :paths(corridor) { result == corridor.lowest_at(x) }
  claim if result is some(y) { y.abs() <= max_height }

  match self {
    :lines(region) => region.lowest_at(x)
    :paths(corridor) => corridor.lowest_at(x)
  }
}

// The greatest height at x, rounded up, or none if there's no limit.
pub fn Fit.highest_at(self, x: Coordinate) -> i128? {
  claim never panics
  claim if self is :lines(region) { result == region.highest_at(x) }
  claim if self is :paths(corridor) { result == corridor.highest_at(x) }
  claim if result is some(y) { -max_height <= y <= max_height }

  match self {
    :lines(region) => region.highest_at(x)
    :paths(corridor) => corridor.highest_at(x)
  }
}

// The least rate, and the greatest if there's a limit, each as a rise and a run. A path's are
// rounded outward if they don't fit in two Ints.
pub fn Fit.rates(self) -> ((Int, Int), (Int, Int)?) {
  match self {
    :lines(region) => {
      SlopeRange { low, high } = region.slopes
      ((low.rise, low.run), high.map(slope => (Int(slope.rise), Int(slope.run))))
    }
    :paths(corridor) => {
      (below, _) = corridor.wander.least_rate().neighbors()
      low = (below.rise, below.run)
      (_, above) = corridor.wander.greatest_rate()?.neighbors() else return (low, none)
      (low, if above.run > 0 { some((above.rise, above.run)) } else { none })
    }
  }
}

// The least and the greatest rate, times a billion and rounded outward. Returns none if there's no
// greatest.
pub fn Fit.rates_in_billionths(self) -> (i128, i128)? {
  match self {
    :lines(region) => {
      high = try region.slopes.high
      (region.slopes.low.times_rounded_down(billion), high.times_rounded_up(billion))
    }
    :paths(corridor) => {
      high = try corridor.wander.greatest_rate()
      (corridor.wander.least_rate().times_rounded_down(billion), high.times_rounded_up(billion))
    }
  }
}

pub fn Fit.point_count(self) -> Int {
  match self {
    :lines(region) => region.point_count()
    :paths(corridor) => corridor.point_count()
  }
}

pub spec fn Fit.is_straight(self) -> Bool { self is :lines(_) }

pub spec fn Fit.has_line(self, line: Line) -> Bool { self is :lines(region) and region.has(line) }

pub spec fn Fit.has_path(self, path: Path) -> Bool {
  self is :paths(corridor) and corridor.has(path)
}

pub spec fn Fit.is_consistent(self) -> Bool {
  if self is :lines(region) { region.is_consistent() and region.needs_every_point() }
}

spec fn can_meet_both(slopes: SlopeRange, floor: Point, ceiling: Point) -> Bool {
  any line: Line {
    slopes.allows(line) and line.is_over(floor.x, floor.y) and line.is_under(ceiling.x, ceiling.y)
  }
}

// If the rate is fixed, each end of the rates is that of some line.
pub proof fn Fit.reaches_its_rates(self) {
  require @is_consistent()
  claim if self is :lines(region) { region.has_lines_at_both_ends() }

  if self is :lines(region) { region.reaches_its_slopes() }
}
