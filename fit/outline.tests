import random

// The ceilings are over a bowl, and a few dip far enough into it to hide many corners.
test "an outline has just the corners of the hull" (seed: u32) {
  var rng = random.new(seed)
  jitter = [1, 4, 300][rng.below(3)]
  var outline = Outline.new(), hull = Hull.new()
  for _ in 0..rng.below(200) {
    points = List.filled_by(rng.below(12), _ => {
      x = rng.below(601) - 300
      dip = if rng.below(150) == 0 { rng.below(100).pow(2) } else { 0 }
      Point { x, y: x * x + rng.below(jitter) - dip }
    })

    outline.add_all(points)
    for point in points { hull.insert(point) }
    expect outline.corners.count == hull.points.size
  }

  expect outline.remove(-300, 300) == hull.points.into_list()
}
