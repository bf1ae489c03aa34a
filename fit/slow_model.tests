// A reference for the tests of View and Outline, which shares no code with them or with Fence. It
// tries every ceiling and every pair, so it only suits a few, with small numbers. It takes a Wander
// that no message has narrowed.
import ./geometry { Point }
import ./wander { Wander }

// Whether no path that's under the ceilings can pass over the point. To do so, a path has to come
// faster than the slope from each ceiling on its left, and leave slower than the slope to each on
// its right.
pub fn keeps_under(ceilings: [Point], point: Point, wander: Wander) -> Bool {
  lefts = ceilings.filter(other => other.x < point.x).map(left => step(left, point))
  rights = ceilings.filter(other => other.x > point.x).map(right => step(point, right))
  least = wander.slowest.low
  ceilings.any(other => other.x == point.x and other.y <= point.y)
    or (wander.fastest.high is some(most)
      and lefts.any(come => come.rise * most.run >= most.rise * come.run))
    or rights.any(leave => leave.rise * least.run <= least.rise * leave.run)
    or lefts.any(come => {
      rights.any(leave => {
        come.rise * leave.run * 1_000_000_000 >= leave.rise * come.run * wander.factor
      })
    })
}

data Step { rise: i128, run: i128 }

fn step(from: Point, to: Point) -> Step { Step { rise: to.y - from.y, run: to.x - from.x } }

// The greatest height of a path at x, rounded up, or none if that's over a million.
pub fn highest_under(ceilings: [Point], x: Int, wander: Wander) -> Int? {
  var low = -1_000_000, high = 1_000_000
  if not keeps_under(ceilings, Point { x, y: high }, wander) { return none }
  while low < high {
    y = (low + high).floor_div(2)
    if keeps_under(ceilings, Point { x, y }, wander) { high = y } else { low = y + 1 }
  }

  high
}
