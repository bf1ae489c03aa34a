import ./geometry { Slope }

fn rising() -> Region {
  Region.new(SlopeRange { low: Slope { rise: 0, run: 1 }, high: none })
}

// Adds a gap that every line has to pass through.
fn Region.add_gate(edit self, x: Coordinate, bottom: Coordinate, top: Coordinate) -> Bool {
  @add_floor(Point { x, y: bottom }) and @add_ceiling(Point { x, y: top })
}

test "two gates limit the slope, and the height everywhere" {
  var region = rising()
  expect region.add_gate(0, 0, 10)
  expect region.highest_at(1) is none and region.lowest_at(-1) is none
  expect region.add_gate(100, 100, 110)
  expect region.slopes.low == Slope { rise: 90, run: 100 }
  expect region.slopes.high == Slope { rise: 110, run: 100 }
  expect region.lowest_at(50) == 50 and region.highest_at(50) == 60
  expect region.lowest_at(200) == 190 and region.highest_at(200) == 220
  expect region.lowest_at(-100) == -110 and region.highest_at(-100) == -80
}

test "a gate may be met by just one line, but not by none" {
  var region = rising()
  expect region.add_gate(0, 0, 10) and region.add_gate(100, 100, 110)
  bottom = each(220, 221)
  expect region.add_gate(200, bottom, 230) == (bottom == 220)
}

test "one ceiling can use up a whole arch of floors" {
  var region = rising()
  for x in 0..=50 { expect region.add_floor(Point { x, y: x * (100 - x) }) }
  expect region.point_count() == 51

  // This leaves only slopes up to 1, which all rest on the top of the arch.
  expect region.add_ceiling(Point { x: 60, y: 2510 })
  expect region.point_count() == 2
  expect region.highest_at(70) == 2520
}
