// Rates whose fractions can be too long for a Slope, since they've been scaled by a wander limit.

import ./geometry { Distance, Line, Slope, max_coordinate }

pub const billion = 1_000_000_000

pub type Factor = Int where billion <= it <= 2 * billion

// The fraction rise / run, which is a slope times multiplier / divisor.
pub data Ratio { slope: Slope, multiplier: Factor, divisor: Factor } where slope.rise >= 0

// A ratio is at most twice the steepest Slope, so its product with a Distance is under this.
pub const max_product: i128 = 170_000_000_000_000_000_000_000_000_000_000_000_000

pub fn Ratio.of(slope: Slope) -> Ratio {
  require slope.rise >= 0

  Ratio { slope, multiplier: billion, divisor: billion }
}

fn Ratio.rise(self) -> i128 { i128(@slope.rise) * @multiplier }
fn Ratio.run(self) -> i128 { i128(@slope.run) * @divisor }

pub fn Ratio.times_rounded_down(self, scale: Distance) -> i128 {
  claim never panics
  claim result * @run() <= @rise() * scale < (result + 1) * @run()
  claim -max_product <= result <= max_product
  claim every line: Line {
    if line.run > 0 and scale >= 0 and @is_at_most(line) { result * line.run <= line.rise * scale }
  } by {
    rises_no_more(line, self, -scale, -result)
  }

  // The whole product can take over 128 bits, so it's divided before the multiplier comes in.
  product = i128(@slope.rise) * scale
  quotient = product.floor_div(@run())
  remainder = product - quotient * @run()
  prove product.abs() <= 4 * max_coordinate * max_coordinate
  prove quotient.abs() <= product.abs() / billion + 1
  prove 0 <= remainder < @run() <= 4 * max_coordinate * billion
  proof mul_monotonic(@multiplier, 2 * billion, quotient.abs())
  proof mul_monotonic(@multiplier, 2 * billion, remainder)
  quotient * @multiplier + remainder * @multiplier / @run()
}

pub fn Ratio.times_rounded_up(self, scale: Distance) -> i128 {
  claim never panics
  claim (result - 1) * @run() < @rise() * scale <= result * @run()
  claim -max_product <= result <= max_product
  claim every line: Line {
    if line.run > 0 and scale >= 0 and @is_at_least(line) { line.rise * scale <= result * line.run }
  } by {
    rises_no_more(line, self, scale, result)
  }

  -@times_rounded_down(-scale)
}

pub fn Ratio.is_less_than(self, slope: Slope) -> Bool {
  claim result == (@rise() * slope.run < slope.rise * @run())

  @times_rounded_down(slope.run) < slope.rise
}

// A fraction of two Ints. If its run is 0, it's more than any other.
pub data Fraction { rise: Int, run: Int } where rise >= 0 and run >= 0

// The nearest Fractions that are at most and at least this ratio, in their lowest terms. They're
// the same if the ratio can be written as one.
pub fn Ratio.neighbors(self) -> (Fraction, Fraction) {
  claim result.0.run > 0 and result.0.rise * @run() <= @rise() * result.0.run
  claim @rise() * result.1.run <= result.1.rise * @run()

  claim every line: Line {
    if line.run > 0 and @is_at_most(line) { result.0.rise * line.run <= line.rise * result.0.run }
  } by {
    rises_no_more(line, self, -result.0.run, -result.0.rise)
  }

  claim every line: Line {
    if line.run > 0 and @is_at_least(line) { line.rise * result.1.run <= result.1.rise * line.run }
  } by {
    rises_no_more(line, self, result.1.run, result.1.rise)
  }

  // This is Euclid's algorithm, which closes in on the ratio from both sides. Each gap is a
  // fraction's distance from the ratio, times both of their runs.
  var below = Fraction { rise: 0, run: 1 }, gap_below = @rise()
  var above = Fraction { rise: 1, run: 0 }, gap_above = @run()
  while gap_below > 0 and gap_above > 0 {
    invariant gap_below == @rise() * below.run - below.rise * @run() and gap_below >= 0
    invariant gap_above == above.rise * @run() - @rise() * above.run and gap_above >= 0
    decreases gap_below + gap_above

    has_moved = if gap_below >= gap_above {
      approach(edit below, edit gap_below, above, gap_above)
    } else {
      approach(edit above, edit gap_above, below, gap_below)
    }

    if not has_moved { return (below, above) }
  }

  if gap_below == 0 { (below, below) } else { (above, above) }
}

// Adds the other fraction's terms to this one's, as often as it can without passing the ratio or
// outgrowing an Int. Returns whether it could at all.
fn approach(edit fraction: Fraction, edit gap: i128, other: Fraction, other_gap: i128) -> Bool {
  require gap >= 0, other_gap > 0

  var steps = gap / other_gap
  if other.rise > 0 {
    steps = min(steps, i128((Int.max_value() - fraction.rise) / other.rise))
  }

  if other.run > 0 {
    steps = min(steps, i128((Int.max_value() - fraction.run) / other.run))
  }

  fraction = Fraction {
    rise: Int(fraction.rise + steps * other.rise),
    run: Int(fraction.run + steps * other.run),
  }

  gap -= steps * other_gap
  steps > 0
}

// These compare a ratio with a line's rate.
pub spec fn Ratio.is_at_most(self, line: Line) -> Bool { @rise() * line.run <= line.rise * @run() }
pub spec fn Ratio.is_at_least(self, line: Line) -> Bool { line.rise * @run() <= @rise() * line.run }

// Going right, a flatter line rises no more than the ratio does. Going left, a steeper one doesn't.
pub proof fn rises_no_more(line: Line, ratio: Ratio, distance: Int, rise: Int) {
  require line.run > 0, ratio.rise() * distance <= rise * ratio.run()
  require (distance >= 0 and ratio.is_at_least(line)) or (distance <= 0 and ratio.is_at_most(line))
  claim line.rise * distance <= rise * line.run

  prove line.rise * ratio.run() * distance <= ratio.rise() * line.run * distance
}
