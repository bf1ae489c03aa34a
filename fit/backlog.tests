import random
import ./geometry { Slope, SlopeRange }

// Any rate is possible, and one path's fastest can be this many thousandths over its slowest.
fn wandering(thousandths: Int) -> Wander {
  rising = SlopeRange { low: Slope { rise: 0, run: 1 }, high: none }
  Wander.new(1_000_000_000 + thousandths * 1_000_000, rising)
}

// Each ceiling is 1000 to the right of the last, and up to `jitter` over a line.
fn stream(edit rng: random.Rng, count: Int, jitter: Int) -> List<Point> {
  List.filled_by(count, i => Point { x: 1000 * i, y: 1000 * i + rng.below(jitter) })
}

fn backlog_of(points: [Point], wander: Wander) -> Backlog {
  var backlog = Backlog.new()
  for point in points { backlog.add(point, wander, none) }
  backlog
}

test "a backlog limits a path as all of its ceilings would" (seed: u32) {
  var rng = random.new(seed)
  wander = wandering([1, 30, 1000][rng.below(3)])
  var points = stream(edit rng, rng.below(600), [1, 100, 5000][rng.below(3)])
  if rng.below(4) == 0 { rng.shuffle(edit points) }
  var backlog = Backlog.new(), taken = List<Point>()
  for done, point in points {
    backlog.add(point, wander, none)

    // The ceilings that are taken still count, as they do in a corridor.
    if rng.below(150) == 0 {
      taken.append(backlog.take_before(1000 * rng.below(done + 1)))
    }
  }

  for _ in 0..20 {
    x = (rng.below(620) - 10) * 1000 + rng.below(2) * rng.below(1000)
    highest = Fence.of(points).highest_at(x, wander) else i128(x + 10_000_000)
    for y in [highest - 1, highest] {
      point = Point { x, y: Int(y) }
      var view = View.from(point)
      backlog.show(edit view)
      expect Fence.of(taken + view.points()).implies(point, wander)
        == Fence.of(points).implies(point, wander)
    }
  }
}

test "few of a stream of randomly delayed ceilings are kept" {
  var rng = random.new(1)
  expect backlog_of(stream(edit rng, 10_000, 10_000), wandering(1)).point_count() < 250
}

test "just the ceilings that are left of x are taken" {
  var rng = random.new(1)
  points = stream(edit rng, 500, 1)
  var backlog = backlog_of(points, wandering(1))
  count = each(0, 1, 64, 300, 470, 500)
  expect backlog.take_before(1000 * count).sorted_by(point => point.x) == points[..count]
  expect backlog.point_count() == 500 - count
}

test "the ceilings are counted while they come and go" {
  var rng = random.new(1), backlog = Backlog.new()
  for done, point in stream(edit rng, 30_000, 1) {
    backlog.add(point, wandering(1), none)
    if done % 100 == 0 {
      _ = backlog.take_before(point.x - 10_000_000)
      expect backlog.point_count() == min(done, 10_000) + 1
    }
  }
}
