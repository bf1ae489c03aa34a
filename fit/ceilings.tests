import ./geometry { Slope, SlopeRange }

// Any rate is possible, and one path's fastest can be twice its slowest.
fn doubling() -> Wander {
  Wander.new(2_000_000_000, SlopeRange { low: Slope { rise: 0, run: 1 }, high: none })
}

// Each of these is a corner of their hull, and limits a path.
fn corner(x: Int) -> Point { Point { x, y: x * x + 1000 * x } }

// How many are in the fence, the backlog and the outline.
fn Ceilings.counts(self) -> (Int, Int, Int) {
  (@fence.points.size, @backlog.point_count(), @outline.point_count())
}

test "with exchanges alone, old ceilings stay in the fence" {
  var ceilings = Ceilings.starting_with(corner(0))
  for x in [10, 20, 30] { ceilings.add_reply(corner(x), x) }
  ceilings.forget(30, doubling())
  expect ceilings.counts() == (4, 0, 0)
}

test "with a one-way message, old ceilings move to the outline, and the answers stay" {
  var ceilings = Ceilings.starting_with(corner(0))
  ceilings.add_reply(corner(10), 10)
  ceilings.add_one_way(corner(20), doubling(), none)
  ceilings.forget(10, doubling())
  expect ceilings.counts() == (1, 1, 1)

  ceilings.add_reply(corner(30), 30)
  ceilings.forget(30, doubling())
  expect ceilings.counts() == (1, 0, 3)

  all = Fence.of([0, 10, 20, 30].map(corner))
  for x in -5..=35 {
    expect ceilings.highest_at(x, doubling()) == all.highest_at(x, doubling())
  }
}
