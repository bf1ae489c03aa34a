import random
import ./geometry { Slope, SlopeRange }

fn fence_of(pairs: [(Int, Int)]) -> Fence {
  var fence = Fence.new()
  for (x, y) in pairs { fence.insert(Point { x, y }) }
  fence
}

fn Fence.pairs(self) -> List<(Int, Int)> {
  @points.map(point => (Int(point.x), Int(point.y))).sorted()
}

// The rates from low to high, of which one path's fastest can be twice its slowest.
fn doubling(low: Int, high: Int?) -> Wander {
  Wander.new(2 * billion, SlopeRange {
    low: Slope { rise: low, run: 1 },
    high: high.map(rise => Slope { rise, run: 1 }),
  })
}

test "only the lowest ceiling at each x is kept" {
  expect fence_of([(0, 5), (1, 9), (0, 3), (0, 4)]).pairs() == [(0, 3), (1, 9)]
}

test "outside the fence, the highest path has an extreme rate" {
  fence = fence_of([(0, 0), (10, 30)])
  expect fence.highest_at(-5, doubling(1, 8)) == -5
  expect fence.highest_at(15, doubling(1, 8)) == 70
  expect fence.highest_at(10, doubling(1, none)) == 30
  expect fence.highest_at(11, doubling(1, none)) is none
  expect Fence.new().highest_at(0, doubling(1, 8)) is none
}

test "between two ceilings, the highest path slows down as far as it may" {
  fence = fence_of([(0, 0), (20, 60)])
  expect fence.highest_at(10, doubling(0, none)) == 40
  expect fence.highest_at(10, doubling(0, 3)) == 30
  expect fence.highest_at(10, doubling(3, none)) == 30
}

test "a ceiling that's over the hull can limit a path" {
  expect fence_of([(0, 0), (11, 35), (20, 60)]).highest_at(10, doubling(0, none)) == 34
}

test "the search finds the pair that limits a path most" (seed: u32) {
  var rng = random.new(seed)
  fence = fence_of(List.filled_by(20, _ => {
    x = rng.below(201) - 100
    (x, 300 * x + x * x + rng.below(50))
  }))

  x = rng.below(201) - 100
  factor = billion + (billion >> rng.below(12))
  var peaks = List<i128>()
  for left in fence.points {
    for right in fence.points {
      if left.x < x < right.x { peaks.push(peak_between(left, right, x, factor)) }
    }
  }

  expect fence.highest_between(x, factor) == peaks.min()
}

test "the corners of the plane are exact" {
  far = max_coordinate
  expect fence_of([(-far, -far), (far, far)]).highest_at(0, doubling(0, none)) == far / 3 + 1
  expect fence_of([(-far, -far), (far, -far)]).highest_at(0, doubling(0, none)) == -far
  expect fence_of([(-far, far), (far, far)]).highest_at(0, doubling(0, none)) == far
}

test "sifting drops just the ceilings that limit no path" {
  // Between these ends, the highest path gets to 40.
  (y, count) = each((39, 3), (40, 2))
  var fence = fence_of([(0, 0), (10, y), (20, 60)])
  fence.sift(doubling(0, none))
  expect fence.points.size == count
}

// The ceilings that are kept once those left of 35 are old.
fn after_forgetting(pairs: [(Int, Int)], wander: Wander) -> List<(Int, Int)> {
  var fence = fence_of(pairs)
  fence.forget(point => 35 - point.x, wander.fastest, wander)
  fence.pairs()
}

// Its edges have the slopes 2, 3 and 4.
const bowl: List<(Int, Int)> = [(0, 0), (10, 20), (20, 50), (30, 90)]

test "of the old ceilings, only the corners that a path can rest on are kept" {
  expect after_forgetting(bowl + [(15, 35), (25, 71)], doubling(1, none)) == bowl
  expect after_forgetting(bowl, doubling(2, 4)) == [(10, 20), (20, 50)]
}

test "ceilings that aren't old are kept, though they limit nothing" {
  useless = [(35, 1000), (40, 900)]
  expect after_forgetting(bowl + useless, doubling(1, none)) == bowl + useless
}

test "an old corner goes if a newer ceiling keeps every path under it" {
  // A path that gets to (30, 90) has a rate of 4 or more, and so can't slow to less than 2.
  expect after_forgetting(bowl + [(40, 111)], doubling(1, none)) == bowl + [(40, 111)]
  expect after_forgetting(bowl + [(40, 110)], doubling(1, none)) == bowl[..3] + [(40, 110)]
  expect after_forgetting(bowl + [(40, 40)], doubling(1, none)) == [(40, 40)]
}
