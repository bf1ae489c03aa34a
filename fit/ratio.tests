import big

const far = 2 * max_coordinate

fn scaled(rise: Int, run: Int, multiplier: Int, divisor: Int) -> Ratio {
  Ratio { slope: Slope { rise, run }, multiplier, divisor }
}

fn fraction(rise: Int, run: Int) -> Fraction { Fraction { rise, run } }

test "a product is rounded each way, on both sides of 0" {
  third = Ratio.of(Slope { rise: 1, run: 3 })
  expect third.times_rounded_down(4) == 1 and third.times_rounded_up(4) == 2
  expect third.times_rounded_down(-4) == -2 and third.times_rounded_up(-4) == -1
  expect third.times_rounded_down(6) == 2 and third.times_rounded_up(6) == 2
}

test "the largest product is exact" {
  expect scaled(far, 1, 2 * billion, billion).times_rounded_up(far) == i128(far) * far * 2
}

test "a comparison that takes over 128 bits is exact" {
  ratio = scaled(far - 1, far, 2 * billion, 2 * billion)
  expect not ratio.is_less_than(Slope { rise: far - 1, run: far })
  expect scaled(far - 2, far - 1, billion, billion).is_less_than(Slope { rise: far - 1, run: far })
}

test "a ratio that fits in two Ints is its own neighbor, in its lowest terms" {
  (ratio, lowest) = each(
    (scaled(1000, 1000, billion, 1_100_000_000), fraction(10, 11)),
    (scaled(far, far, 2 * billion, billion), fraction(2, 1)),
    (scaled(0, 7, billion, billion), fraction(0, 1)),
    (scaled(Int.max_value() / 7 * 4, 1, 1_750_000_000, billion), fraction(Int.max_value(), 1)),
  )

  expect ratio.neighbors() == (lowest, lowest)
}

test "a ratio can be steeper or flatter than any fraction of Ints" {
  most = Int.max_value()
  expect scaled(far, 1, 2 * billion, billion).neighbors() == (fraction(most, 1), fraction(1, 0))
  expect scaled(1, far, billion, 2 * billion).neighbors() == (fraction(0, 1), fraction(1, most))
}

fn product(a: i128, b: i128) -> big.Integer {
  big.Integer.from_i128(a).mul(big.Integer.from_i128(b))
}

type Positive = Int where 1 <= it <= far

test "the neighbors are the nearest, and differ by under 1 part in 10^18" (
  rise: Positive,
  run: Positive,
  multiplier: Factor,
  divisor: Factor,
) {
  ratio = scaled(rise, run, multiplier, divisor)
  (below, above) = ratio.neighbors()
  expect product(below.rise, ratio.run()).compare(product(ratio.rise(), below.run)) <= 0
  expect product(above.rise, ratio.run()).compare(product(ratio.rise(), above.run)) >= 0
  if below == above { return }

  // Then any fraction between the two has terms that are at least the sums of theirs.
  expect i128(above.rise) * below.run - i128(below.rise) * above.run == 1
  expect max(i128(below.rise) + above.rise, i128(below.run) + above.run) > Int.max_value()
  expect below.rise == 0 or above.run == 0 or i128(below.rise) * above.run > billion * billion
}
