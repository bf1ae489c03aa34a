import random
import ./geometry { Slope, SlopeRange }
import ./slow_model { highest_under, keeps_under }

// The ceilings are over a bowl, and a few dip far enough into it to hide many corners.
test "an outline has just the corners of the hull" (seed: u32) {
  var rng = random.new(seed)
  jitter = [1, 4, 300][rng.below(3)]
  var outline = Outline.new(), hull = Hull.new()
  for _ in 0..rng.below(200) {
    points = List.filled_by(rng.below(12), _ => {
      x = rng.below(601) - 300
      dip = if rng.below(150) == 0 { rng.below(100).pow(2) } else { 0 }
      Point { x, y: x * x + rng.below(jitter) - dip }
    })

    outline.add_all(points)
    for point in points { hull.insert(point) }
    expect outline.point_count() == hull.points.size
  }

  expect outline.take_before(301) == hull.points.into_list()
}

test "an outline forgets the old corners that limit no newer time, as a fence does" (seed: u32) {
  var rng = random.new(seed)
  low = rng.below(300)
  high = [none, some(low + rng.below(300))][rng.below(2)]
  wander = Wander.new(1_000_000_000 + (1_000_000_000 >> rng.below(8)), SlopeRange {
    low: Slope { rise: low, run: 1 },
    high: high.map(rise => Slope { rise, run: 1 }),
  })

  older = List.filled_by(200, x => Point { x, y: x * x + rng.below(2) })
  newer = List.filled_by(rng.below(4), i => Point { x: 200 + 9 * i, y: 50_000 - rng.below(40_000) })
  var fence = Fence.of(older + newer), outline = Outline.new()
  fence.forget(point => 200 - point.x, wander.fastest, wander)
  outline.add_all(older)
  outline.forget(wander, corner => {
    var view = View.from(corner)
    view.look_at(newer)
    view.right
  })

  kept = outline.take_before(201)
  expect kept == fence.take_before(200)
  for x in [200, 201 + rng.below(30), 1000] {
    expect highest_under(kept + newer, x, wander) == highest_under(older + newer, x, wander)
  }

  // No corner is spare, either for the others or because no path is slow enough to rest on it.
  for corner in kept {
    expect not keeps_under(kept.filter(other => other != corner) + newer, corner, wander)
  }

  if kept is [first, second, ..] { expect second.y - first.y > low * (second.x - first.x) }
}
