type Small = Int where -6 <= it <= 6

fn hull_of(pairs: [(Int, Int)]) -> Hull {
  var hull = Hull.new()
  for (x, y) in pairs { hull.insert(Point { x, y }) }
  hull
}

fn Hull.pairs(self) -> List<(Int, Int)> { @points.map(point => (Int(point.x), Int(point.y))) }

fn slopes(low: Int, high: Int?) -> SlopeRange {
  SlopeRange { low: Slope { rise: low, run: 1 }, high: high.map(rise => Slope { rise, run: 1 }) }
}

// Its edges have the slopes 1, 2 and 3.
const bowl: List<(Int, Int)> = [(0, 0), (10, 10), (20, 30), (30, 60)]

test "a low point removes its neighbors on both sides" {
  expect hull_of(bowl).pairs() == bowl
  expect hull_of(bowl + [(15, -20)]).pairs() == [(0, 0), (15, -20), (30, 60)]
}

test "a low point removes a run of points from any part of a hull" {
  curve = List.filled_by(12, x => (x, 2 * x * x))
  x = each(0..12)
  reach = each(1..6)

  // The tangents from this point touch the curve at that distance on either side.
  low = (x, 2 * x * x - 2 * reach * reach)
  kept = curve.filter(((other, _)) => {
    is_end = other is 0 | 11
    other != x and (is_end or (other - x).abs() >= reach)
  })

  expect hull_of(curve + [low]).pairs() == (kept + [low]).sorted()
}

test "a point on an edge, over it or over a corner isn't kept" {
  expect hull_of(bowl + [each((15, 20), (15, 21), (10, 10), (10, 11))]).pairs() == bowl
}

test "the hull is the corners, in whatever order they come" (small: List<(Small, Small)>) {
  pairs = small.map(((x, y)) => (Int(x), Int(y)))
  var corners = pairs
    .filter(((x, y)) => {
      not pairs.any(((ax, ay)) => {
        (ax == x and ay < y)
          or pairs.any(((bx, by)) => ax < x < bx and (y - ay) * (bx - ax) >= (by - ay) * (x - ax))
      })
    })
    .sorted()

  corners.dedup()
  expect hull_of(pairs).pairs() == corners
}

test "trimming keeps the points that a line with an allowed slope can rest on" {
  var hull = hull_of(bowl)
  expect not hull.trim(slopes(0, none))
  expect hull.trim(slopes(1, 3))
  expect hull.pairs() == [(10, 10), (20, 30)]
  expect hull.trim(slopes(2, 2))
  expect hull.points.size == 1
}

test "the highest line follows an edge inside the hull, and the extreme slopes outside it" {
  hull = hull_of(bowl)
  expect hull.highest_at(-5, slopes(0, 4)) == 0
  expect hull.highest_at(15, slopes(0, 4)) == 20
  expect hull.highest_at(35, slopes(0, 4)) == 80
  expect hull.highest_at(30, slopes(0, none)) == 60
  expect hull.highest_at(31, slopes(0, none)) is none
  expect Hull.new().highest_at(0, slopes(0, 4)) is none
}
