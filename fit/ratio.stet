// Rates whose fractions can be too long for a Slope, since they've been scaled by a wander limit.

import ./geometry { Distance, Slope, max_coordinate }

pub const billion = 1_000_000_000

pub type Factor = Int where billion <= it <= 2 * billion

// The fraction rise / run. It's at most twice the steepest Slope, so its product with a Distance
// fits in an i128.
pub type Ratio { pub readonly rise: i128, pub readonly run: i128 }
  claim 0 <= @rise <= 4 * max_coordinate * @run and @run > 0

pub fn Ratio.of(slope: Slope) -> Ratio {
  require slope.rise >= 0

  Ratio { rise: slope.rise, run: slope.run }
}

// A slope times multiplier / divisor.
pub fn Ratio.scaled(slope: Slope, multiplier: Factor, divisor: Factor) -> Ratio {
  require slope.rise >= 0

  Ratio { rise: i128(slope.rise) * multiplier, run: i128(slope.run) * divisor }
}

pub fn Ratio.times_rounded_down(self, scale: Distance) -> i128 {
  @rise.mul_div(scale, @run, :floor) else never
}

pub fn Ratio.times_rounded_up(self, scale: Distance) -> i128 { -@times_rounded_down(-scale) }

pub fn Ratio.is_less_than(self, slope: Slope) -> Bool {
  @times_rounded_down(slope.run) < slope.rise
}

// A fraction of two Ints. If its run is 0, it's more than any other.
pub data Fraction { rise: Int, run: Int } where rise >= 0 and run >= 0

// The nearest Fractions that are at most and at least this ratio, in their lowest terms. They're
// the same if the ratio can be written as one.
pub fn Ratio.neighbors(self) -> (Fraction, Fraction) {
  // This is Euclid's algorithm, which closes in on the ratio from both sides. Each gap is a
  // fraction's distance from the ratio, times both of their runs.
  var below = Fraction { rise: 0, run: 1 }, gap_below = @rise
  var above = Fraction { rise: 1, run: 0 }, gap_above = @run
  while gap_below > 0 and gap_above > 0 {
    has_moved = if gap_below >= gap_above {
      approach(edit below, edit gap_below, above, gap_above)
    } else {
      approach(edit above, edit gap_above, below, gap_below)
    }

    if not has_moved { return (below, above) }
  }

  if gap_below == 0 { (below, below) } else { (above, above) }
}

// Adds the other fraction's terms to this one's, as often as it can without passing the ratio or
// outgrowing an Int. Returns whether it could at all.
fn approach(edit fraction: Fraction, edit gap: i128, other: Fraction, other_gap: i128) -> Bool {
  require gap >= 0, other_gap > 0

  var steps = gap / other_gap
  if other.rise > 0 {
    steps = min(steps, i128((Int.max_value() - fraction.rise) / other.rise))
  }

  if other.run > 0 {
    steps = min(steps, i128((Int.max_value() - fraction.run) / other.run))
  }

  fraction = Fraction {
    rise: Int(fraction.rise + steps * other.rise),
    run: Int(fraction.run + steps * other.run),
  }

  gap -= steps * other_gap
  steps > 0
}
