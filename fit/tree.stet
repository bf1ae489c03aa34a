// Ceilings in order of x, so that a view can find the best of them without looking at many.
//
// From one side, some ceilings limit a path just as their hull does. Each fork has the edge of its
// hull that bridges its two children, and the better end of that edge is in the better child.
//
// A fork parts its ceilings by the first bit in which their x differ. So whatever order they come
// in, there's nothing to rebalance, and each is under a fork for at most each bit.

import ./geometry { Point, max_coordinate, slope_between }
import ./path { Path }
import ./view { View }

// An x has this many bits, so no way down from the root has more forks. The prover doesn't know
// that the nodes make a tree, so each loop over them counts up to a bound, to show that it ends.
// The search always breaks out by then, or has just come to its leaf.
const max_forks = 64

// A leaf is split when it gets this many ceilings.
const leaf_size = 32

// The left child is the node at `children`, and the right child is the next one.
data Fork { children: Size, left: Point, right: Point } where left.x < right.x

type Node = leaf(List<Point>) | fork(Fork)

// The root is the first node, and is the only leaf in use that can be empty. The nodes are in a
// list since recursion could run out of stack, which callers are promised won't happen.
//
// `count` is the number of ceilings. It's an i128 for the prover, which only knows that each node
// has up to 2^56, the largest Size. So for all it can tell, their sum might overflow an Int.
pub type Tree { nodes: List<Node>, unused_pairs: List<Size>, count: i128 }
  claim @nodes.size > 0 and @count == @nodes.sum(node => node.count())
  claim every node in @nodes { node.is_within(@nodes.size) }
  claim every pair in @unused_pairs { pair + 1 < @nodes.size }

pub fn Tree.new() -> Tree { Tree { nodes: [:leaf([])], unused_pairs: [], count: 0 } }

pub fn Tree.is_empty(self) -> Bool { @count == 0 }

pub fn Tree.point_count(self) -> Size {
  Size.of(@count) else panic("a tree counts {@count} ceilings, which is more than memory can hold")
}

// Adds a ceiling. Of two with the same x, only the lower is kept.
pub fn Tree.insert(edit self, point: Point) {
  claim every path: Path {
    if (old self).clears(path) and path.is_under(point.x, point.y) { @clears(path) }
  }

  var at = 0, above = List<Size>()
  for _ in 0..max_forks {
    invariant 0 <= at < @nodes.size and every id in above { id < @nodes.size }

    :fork(fork) = @nodes[at] else break
    if not fork.spans(point.x) { break }
    above.push(at)
    at = fork.child_for(point.x)
  }

  match @swap(at, :leaf([])) {
    :leaf(points) => @put_leaf(at, with_point(points, point))
    :fork(fork) => if point.x < fork.left.x {
      @put_fork(at, :leaf([point]), :fork(fork), point)
    } else {
      @put_fork(at, :fork(fork), :leaf([point]), fork.left)
    }
  }

  for id in reverse above {
    invariant every other in above { other < @nodes.size }

    if @nodes[id] is :fork(fork) and fork.passes_over(point) {
      @find_bridge(id, fork.children, fork.left)
    }
  }
}

fn with_point(take points: List<Point>, point: Point) -> List<Point> {
  claim every kept in result { kept == point or (old points).has(kept) }

  at = points.partition_point(other => other.x < point.x)
  if at == points.size or points[at].x != point.x {
    points.insert(at, point)
  } else if point.y < points[at].y {
    points[at] = point
  }

  points
}

// Removes the ceilings whose x is from `first` to `last`, and returns them in order.
pub fn Tree.remove(edit self, first: Int, last: Int) -> List<Point> {
  claim every path: Path {
    if (old self).clears(path) { @clears(path) and path.is_under_all(result) }
  }

  // This goes from left to right, and comes to a fork after its children.
  var taken = List<Point>()
  found = @nodes_between(first, last)
  for at in reverse found {
    match @nodes[at] {
      :leaf(_) => taken.append(@take_from_leaf(at, first, last))
      :fork(fork) => @repair_fork(at, fork, first, last)
    }
  }

  taken
}

// The nodes that may have ceilings from `first` to `last`. They're from right to left, and each
// fork is before its children.
fn Tree.nodes_between(self, first: Int, last: Int) -> List<Size> {
  claim every id in result { id < @nodes.size }

  // No node is found twice, so the list's size bounds this loop as max_forks does the others.
  var pending: List<Size> = [0], found = List<Size>()
  for _ in 0..@nodes.size {
    invariant (every id in pending { id < @nodes.size }) and every id in found { id < @nodes.size }

    at = pending.pop() else break
    found.push(at)
    if @nodes[at] is :fork(fork) {
      if fork.child_for(first) == fork.children { pending.push(fork.children) }
      if fork.child_for(last) > fork.children { pending.push(fork.children + 1) }
    }
  }

  found
}

// This may leave the leaf empty, until its fork is repaired.
fn Tree.take_from_leaf(edit self, at: Size, first: Int, last: Int) -> List<Point> {
  proved require at < @nodes.size
  claim @nodes.size == old @nodes.size
  claim every path: Path {
    if (old self).clears(path) { @clears(path) and path.is_under_all(result) }
  }

  :leaf(points) = @nodes[at] else return []
  taken = points.filter(point => first <= point.x <= last)
  _ = @swap(at, :leaf(points.filter(point => not first <= point.x <= last)))
  taken
}

// Once the ceilings from `first` to `last` have left a fork's children, it may have an empty child,
// or have lost an end of its bridge.
fn Tree.repair_fork(edit self, at: Size, fork: Fork, first: Int, last: Int) {
  proved require at < @nodes.size, fork.children + 1 < @nodes.size
  claim @nodes.size == old @nodes.size
  claim every path: Path {
    if (old self).clears(path) { @clears(path) }
  }

  if @nodes[fork.children].is_empty() {
    @lift_child(at, fork, fork.children + 1)
  } else if @nodes[fork.children + 1].is_empty() {
    @lift_child(at, fork, fork.children)
  } else if first <= fork.left.x <= last or first <= fork.right.x <= last {
    @find_bridge(at, fork.children, fork.left)
  }
}

// Shows a view enough of the ceilings for it to pick as it would from all of them.
pub fn Tree.show(self, edit view: View) {
  claim every path: Path {
    if @clears(path) and (old view).clears(path) { view.clears(path) }
  }

  var at = 0
  for _ in 0..max_forks {
    :fork(fork) = @nodes[at] else break
    if not fork.spans(view.x) { break }
    at = fork.child_for(view.x)
    @show_side(if at == fork.children { at + 1 } else { fork.children }, edit view)
  }

  @show_side(at, edit view)
}

// A binary search, for a tree whose ceilings are all corners of its hull, so that each bridge joins
// two neighbors. The test has to hold of every ceiling after one that it holds of.
pub fn Tree.first_corner_where(self, holds: fn(Point) -> Bool) -> Point? {
  points = @leaf_under(0, fork => not holds(fork.left))
  points.get(points.partition_point(point => not holds(point)))
}

// The node is a leaf, or is all on one side of the view.
fn Tree.show_side(self, node: Size, edit view: View) {
  proved require node < @nodes.size
  claim every path: Path {
    if @clears(path) and (old view).clears(path) { view.clears(path) }
  }

  view.look_at(@leaf_under(node, fork => view.prefers_later(fork.left, fork.right)))
}

fn Tree.leaf_under(self, node: Size, goes_right: fn(Fork) -> Bool) -> [Point] {
  proved require node < @nodes.size
  claim every path: Path {
    if @clears(path) { path.is_under_all(result) }
  }

  var at = node
  for _ in 0..max_forks {
    :fork(fork) = @nodes[at] else break
    at = if goes_right(fork) { fork.children + 1 } else { fork.children }
  }

  if @nodes[at] is :leaf(points) { points } else { [] }
}

// Makes a node the fork of two children. From any start on the left one's side, it takes the
// tangent from each child to the other in turn. After the first turn, the left end only moves left.
// This is Newton's method, so it usually takes two or three.
fn Tree.find_bridge(edit self, at: Size, children: Size, start: Point) {
  proved require at < @nodes.size, children + 1 < @nodes.size
  claim @nodes.size == old @nodes.size
  claim every path: Path {
    if (old self).clears(path) { @clears(path) }
  }

  var fork = @across(children, start) else return
  while @across(children, fork.left) is some(next) {
    decreases fork.left.x + max_coordinate

    has_moved = next.left.x < fork.left.x
    fork = next
    if not has_moved { break }
  }

  _ = @swap(at, :fork(fork))
}

fn Tree.across(self, children: Size, start: Point) -> Fork? {
  proved require children + 1 < @nodes.size
  claim if result is some(fork) { fork.children == children }

  var from_left = View.from(start)
  @show_side(children + 1, edit from_left)
  right = try from_left.right
  var from_right = View.from(right)
  @show_side(children, edit from_right)
  Fork { children, left: try from_right.left, right }
}

fn Tree.put_leaf(edit self, at: Size, take points: List<Point>) {
  proved require at < @nodes.size
  claim @nodes.size >= old @nodes.size
  claim every path: Path {
    if (old self).clears(path) and path.is_under_all(old points) { @clears(path) }
  }

  if points.size < leaf_size {
    _ = @swap(at, :leaf(points))
    return
  }

  (first, last) = (points[0], points[points.size - 1])
  split =
    points.partition_point(point => shared_bits(point.x, first.x) > shared_bits(point.x, last.x))
  @put_fork(at, :leaf(copy points[..split]), :leaf(copy points[split..]), first)
}

// `start` is any of the earlier child's ceilings.
fn Tree.put_fork(edit self, at: Size, take earlier: Node, take later: Node, start: Point) {
  proved require at < @nodes.size, earlier.is_within(@nodes.size), later.is_within(@nodes.size)
  claim @nodes.size >= old @nodes.size
  claim every path: Path {
    if (old self).clears(path) and (old earlier).clears(path) and (old later).clears(path) {
      @clears(path)
    }
  }

  children = @unused_pairs.pop() else {
    @nodes.grow_by(2, :leaf([]))
    @nodes.size - 2
  }

  _ = @swap(children, earlier)
  _ = @swap(children + 1, later)
  @find_bridge(at, children, start)
}

// Puts a child in the place of its fork, whose other child is empty.
fn Tree.lift_child(edit self, at: Size, fork: Fork, child: Size) {
  proved require at < @nodes.size, child < @nodes.size, fork.children + 1 < @nodes.size
  claim @nodes.size == old @nodes.size
  claim every path: Path {
    if (old self).clears(path) { @clears(path) }
  }

  node = @swap(child, :leaf([]))
  _ = @swap(at, node)
  @unused_pairs.push(fork.children)
}

fn Tree.swap(edit self, at: Size, take node: Node) -> Node {
  proved require at < @nodes.size, node.is_within(@nodes.size)
  claim @nodes.size == old @nodes.size and result.is_within(@nodes.size)
  claim every path: Path {
    if (old self).clears(path) {
      result.clears(path) and if (old node).clears(path) { @clears(path) }
    }
  }

  // Each node's count is a Size, so their sum can't overflow.
  proof sum_bounds(@nodes, other => other.count(), 0, Size.largest())
  @count += node.count() - @nodes[at].count()
  replace(edit @nodes[at], node)
}

fn Node.count(self) -> Size {
  if self is :leaf(points) { points.size } else { 0 }
}

fn Node.is_empty(self) -> Bool { self is :leaf(points) and points.is_empty() }

// Whether x starts with the bits that all of the fork's ceilings do. If not, it's beyond them all.
fn Fork.spans(self, x: Int) -> Bool { shared_bits(x, @left.x) != shared_bits(x, @right.x) }

fn Fork.child_for(self, x: Int) -> Int {
  is_right = if @spans(x) {
    shared_bits(x, @left.x) < shared_bits(x, @right.x)
  } else {
    @left.x < x
  }

  if is_right { @children + 1 } else { @children }
}

fn Fork.passes_over(self, point: Point) -> Bool {
  slope_between(@left, @right).lift(@left, point) < 0
}

fn shared_bits(a: Int, b: Int) -> Int { (a ^ b).leading_zeros() }

// Whether a path passes on or under every ceiling.
pub spec fn Tree.clears(self, path: Path) -> Bool {
  every node in @nodes { node.clears(path) }
}

spec fn Node.clears(self, path: Path) -> Bool {
  if self is :leaf(points) { path.is_under_all(points) }
}

spec fn Node.is_within(self, size: Int) -> Bool {
  if self is :fork(fork) { fork.children + 1 < size }
}
