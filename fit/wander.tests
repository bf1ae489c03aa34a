const rising = SlopeRange { low: Slope { rise: 0, run: 1 }, high: none }

const within_5_percent = SlopeRange {
  low: Slope { rise: 95, run: 100 },
  high: Slope { rise: 105, run: 100 },
}

// The rates of the paths that go right through these points, and may wander by a tenth.
fn through(slopes: SlopeRange, pairs: [(Int, Int)]) -> Wander? {
  points = pairs.map(((x, y)) => Point { x, y })
  var wander = Wander.new(1_100_000_000, slopes)
  for point in points {
    wander = try wander.narrowed(point, points.map(p => p.mirrored()))
  }

  wander
}

// The least and greatest rates, in thousandths.
fn Wander.thousandths(self) -> (i128, i128?) {
  (@least_rate().times_rounded_down(1000), @greatest_rate().map(r => r.times_rounded_up(1000)))
}

test "one point leaves the rates as they were" {
  expect through(rising, [(0, 0)])?.thousandths() == (0, none)
  expect through(within_5_percent, [(0, 0)])?.thousandths() == (950, 1050)
}

test "a path can be slower or faster than its average by the whole factor" {
  expect through(rising, [(0, 0), (1000, 1000)])?.thousandths() == (909, 1100)
}

test "two averages can differ by the factor, and no more" {
  expect through(rising, [(0, 0), (1000, 1000), (2000, 2100)])?.thousandths() == (1000, 1100)
  expect through(rising, [(0, 0), (1000, 1000), (2000, 2101)]) is none
}

test "the rates keep to the slopes that they began with" {
  expect through(within_5_percent, [(0, 0), (1000, 1050)])?.thousandths() == (954, 1050)
  expect through(within_5_percent, [(0, 0), (1000, 950)])?.thousandths() == (950, 1045)
  expect through(within_5_percent, [(0, 0), (1000, each(949, 1051))]) is none
}

test "a path that stands still for a while never moves" {
  expect through(rising, [(0, 0), (1000, 0)])?.thousandths() == (0, 0)
  expect through(rising, [(0, 0), (1000, 0), (2000, 1)]) is none
}

test "a path can't go back, or be in two places" {
  expect through(rising, [(0, 0), each((1, -1), (0, 1))]) is none
}
