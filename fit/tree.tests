import random
import ./geometry { Slope }
import ./ratio { Ratio }

// Some 1000 places for ceilings, on both sides of 0. They're over a line, a bowl or a dome.
data Scene { spacing: Int, bend: Int, jitter: Int }

fn random_scene(edit rng: random.Rng) -> Scene {
  Scene {
    spacing: [1, 1000, max_coordinate / 500][rng.below(3)],
    bend: [-1, 0, 1][rng.below(3)] * [1, 1_000_000_000_000][rng.below(2)],
    jitter: [1, 3, 10_000][rng.below(3)],
  }
}

fn Scene.point(self, place: Int, edit rng: random.Rng) -> Point {
  Point { x: place * @spacing, y: 700 * place + @bend * place * place + rng.below(@jitter) }
}

// Views can pick different ceilings that are as good as each other, so this tries each on a line.
fn is_as_good(found: Point?, best: Point?, line: fn(Point) -> (Slope, Point)) -> Bool {
  point = best else return found is none
  (slope, through) = line(point)
  found is some(other) and slope.lift(through, other) == 0
}

fn expect_views(tree: Tree, model: [Point], eye: Point, rate: Slope) {
  var seen = View.from(eye), all = View.from(eye)
  tree.show(edit seen)
  all.look_at(model)
  expect seen.middle == all.middle
  expect is_as_good(seen.left, all.left, point => (slope_between(point, eye), eye))
  expect is_as_good(seen.right, all.right, point => (slope_between(eye, point), eye))

  seen = View.along(eye.x, Ratio.of(rate), Ratio.of(rate))
  all = copy seen
  tree.show(edit seen)
  all.look_at(model)
  expect is_as_good(seen.left, all.left, point => (rate, point))
  expect is_as_good(seen.right, all.right, point => (rate, point))
}

test "a view picks from a tree as it does from a list, while ceilings come and go" (seed: u32) {
  var rng = random.new(seed)
  scene = random_scene(edit rng)
  step = [1, -1, 389][rng.below(3)]
  var tree = Tree.new(), model = List<Point>()
  for round in 0..rng.below(1300) {
    point = scene.point((round * step).floor_mod(1000) - 500, edit rng)
    tree.insert(point)
    if not model.any(other => other.x == point.x and other.y <= point.y) {
      model.retain(other => other.x != point.x)
      model.push(point)
    }

    if rng.below(60) == 0 {
      first = rng.below(1000) - 500
      (from, to) = (first * scene.spacing, min(first + (500 >> rng.below(10)), 500) * scene.spacing)
      expect tree.remove(from, to)
        == model.filter(other => from <= other.x <= to).sorted_by(other => other.x)
      model.retain(other => not from <= other.x <= to)
    }

    expect tree.point_count() == model.size
    if round % 20 == 0 {
      eye = scene.point(rng.below(1001) - 500, edit rng)
      expect_views(tree, model, eye, Slope { rise: rng.below(1400), run: scene.spacing })
    }
  }
}

test "the nodes of ceilings that have gone are used again" {
  var tree = Tree.new()
  for x in 0..20_000 {
    tree.insert(Point { x, y: x })
    if x % 100 == 0 { _ = tree.remove(0, x - 1000) }
  }

  expect tree.point_count() == 1099 and tree.nodes.size < 200
}
