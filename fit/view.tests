import ./fence { Fence }
import ./geometry { Slope, SlopeRange }
import ./slow_model { highest_under, keeps_under }
import ./wander { Wander }

// Small numbers make ties.
type Small = Int where -6 <= it <= 6

fn point_of(pair: (Small, Small)) -> Point { Point { x: pair.0, y: pair.1 } }

fn some_wander() -> Wander {
  (low, high) = each((0, none), (1, some(3)), (2, some(2)))
  Wander.new(each(1_100_000_000, 2_000_000_000), SlopeRange {
    low: Slope { rise: low, run: 2 },
    high: high.map(rise => Slope { rise, run: 2 }),
  })
}

test "a view from a point settles what all the ceilings would" (
  pairs: List<(Small, Small)>,
  pair: (Small, Small),
) {
  (ceilings, point, wander) = (pairs.map(point_of), point_of(pair), some_wander())
  var view = View.from(point)
  view.look_at(ceilings)
  expect Fence.of(view.points()).implies(point, wander) == Fence.of(ceilings).implies(point, wander)
  expect keeps_under(view.points(), point, wander) == keeps_under(ceilings, point, wander)

  few = wander.narrowed(point.mirrored(), view.points())
  all = wander.narrowed(point.mirrored(), ceilings)
  expect few?.least_rate().neighbors() == all?.least_rate().neighbors()
  expect few?.greatest_rate()?.neighbors() == all?.greatest_rate()?.neighbors()
}

test "a view along the rates has the best ceiling on each side" (
  pairs: List<(Small, Small)>,
  x: Small,
) {
  (ceilings, wander) = (pairs.map(point_of), some_wander())
  var view = View.along(x, wander.greatest_rate(), wander.least_rate())
  view.look_at(ceilings)
  for side in [-1, 0, 1] {
    few = view.points().filter(point => (point.x - x).sign() == side)
    all = ceilings.filter(point => (point.x - x).sign() == side)
    expect Fence.of(few).highest_at(x, wander) == Fence.of(all).highest_at(x, wander)
    expect highest_under(few, x, wander) == highest_under(all, x, wander)
  }
}
