fn point(x: Coordinate, y: Coordinate) -> Point { Point { x, y } }
fn slope(rise: Distance, run: Distance) -> Slope { Slope { rise, run } }

const one_to_three = SlopeRange { low: Slope { rise: 1, run: 1 }, high: Slope { rise: 3, run: 1 } }

test "slopes that no float can tell apart are compared exactly" {
  far = 2 * max_coordinate
  expect slope(far, far - 1).is_less_than(slope(far - 1, far - 2))
  expect not slope(far - 1, far - 2).is_less_than(slope(far, far - 1))
  expect not slope(far, far).is_less_than(slope(1, 1))
}

test "a height is rounded up on both sides of the point" {
  expect slope(1, 3).height_at(point(0, 10), 1) == 11
  expect slope(1, 3).height_at(point(0, 10), 3) == 11
  expect slope(1, 3).height_at(point(0, 10), -1) == 10
  expect slope(1, 3).height_at(point(0, 10), -3) == 9
}

test "a ceiling to the right of a floor limits how steep a line is" {
  floor = point(0, 0)
  expect one_to_three.narrowed(point(1, 4), floor) == one_to_three
  expect one_to_three.narrowed(point(1, 2), floor)?.high == slope(2, 1)
  expect one_to_three.narrowed(point(1, 1), floor)?.high == slope(1, 1)
  expect one_to_three.narrowed(point(2, 1), floor) is none
}

test "a ceiling to the left of a floor limits how flat a line is" {
  ceiling = point(0, 0)
  expect one_to_three.narrowed(ceiling, point(2, 1)) == one_to_three
  expect one_to_three.narrowed(ceiling, point(1, 2))?.low == slope(2, 1)
  expect one_to_three.narrowed(ceiling, point(1, 3))?.low == slope(3, 1)
  expect one_to_three.narrowed(ceiling, point(1, 4)) is none
}

test "a ceiling may touch a floor, but not be right under it" {
  expect one_to_three.narrowed(point(5, 7), point(5, 7)) == one_to_three
  expect one_to_three.narrowed(point(5, 6), point(5, 7)) is none
}
