// A pairing heap for a partial order. Each time hangs under one that's at or before it, and no root
// is at or before another, so the roots are the earliest times. If the order is total, there's only
// one root, and this is an ordinary heap.
//
// When a root goes, the trees under it need new places. Thousands of trees that can't be compared
// may lose thousands of roots in turn, and it would take cubic time to compare them with each
// other, or with all the roots, each time. So each node remembers enough to avoid that.

import ./timestamp { Timestamp, is_partial_order }

// Up to this many trees, it's cheaper to compare them all than to remember anything.
const few = 32

// Only speed depends on `mark` and `byes`.
pub type Node<T: Timestamp> {
  pub readonly time: T,
  pub readonly later: List<Node<T>>,

  // Roots are numbered as they come, and none with a number below this is at or before the node.
  // A root's mark is its number.
  mark: Int = 0,

  // How many more tournaments the node sits out, of those that have more than a few trees.
  byes: Size = 0,
}
  claim every child in @later { @time.is_at_or_before(child.time) }

pub fn Node.new(take time: T) -> Node<T> { Node { time, later: [] } }

// Adds a tree to a forest, and numbers it if it's a root.
pub fn add<T: Timestamp>(edit roots: List<Node<T>>, take node: Node<T>, edit next_number: Int) {
  claim every time: T {
    holds(roots, time) == (holds(old roots, time) or (old node).has(time))
  }

  claim every root in roots {
    root.time == (old node).time or has_root(old roots, root.time)
  }

  claim if are_incomparable(old roots) { are_incomparable(roots) }

  if link(edit roots, node) {
    roots[roots.size - 1].mark = next_number
    next_number +%= 1  // It could only wrap after centuries, and no answer would change.
  }
}

// Returns true if the tree is now the last root. It takes up to two comparisons for each root.
fn link<T: Timestamp>(edit roots: List<Node<T>>, take node: Node<T>) -> ignorable Bool {
  claim if result { roots.size > 0 }
  claim every time: T {
    holds(roots, time) == (holds(old roots, time) or (old node).has(time))
  }

  claim every root in roots {
    root.time == (old node).time or has_root(old roots, root.time)
  }

  claim if are_incomparable(old roots) { are_incomparable(roots) }

  if roots.find_where(root => root.time.is_at_or_before(node.time)) is some(at) {
    roots[at].later.push(node)
    return false
  }

  var top = take node
  top.gather(edit roots)
  roots.push(top)
  true
}

// Takes in all the trees that this one is at or before.
inline fn Node.gather(edit self, edit trees: List<Node<T>>) {
  claim @time == old @time and trees.size <= old trees.size
  claim every time: T {
    (holds(trees, time) or @has(time)) == (holds(old trees, time) or (old self).has(time))
  }

  claim every tree in trees {
    has_root(old trees, tree.time) and not @time.is_at_or_before(tree.time)
  }

  claim if are_incomparable(old trees) { are_incomparable(trees) }

  var at: Size = 0
  while at < trees.size {
    invariant every time: T {
      (holds(trees, time) or @has(time)) == (holds(old trees, time) or (old self).has(time))
    }

    if @time.is_at_or_before(trees[at].time) { @later.push(trees.swap_remove(at)) } else { at += 1 }
  }
}

// Adds many trees. They're first paired off as in a tournament. Linking them one at a time could
// hang them all under one root, to be linked again when it's removed, and so take quadratic time.
pub fn add_all<T: Timestamp>(
  edit roots: List<Node<T>>,
  take nodes: List<Node<T>>,
  edit next_number: Int,
) {
  claim every time: T {
    holds(roots, time) == (holds(old roots, time) or holds(old nodes, time))
  }

  claim every root in roots {
    has_root(old roots, root.time) or has_root(old nodes, root.time)
  }

  claim if are_incomparable(old roots) { are_incomparable(roots) }
  claim never panics except ["deep recursion"]
  claim terminates

  if nodes.size <= few {
    add_each(edit roots, paired_off(nodes), edit next_number)
  } else {
    strays = hang_under(edit roots, paired_off_with_byes(nodes), next_number)
    add_earliest_first(edit roots, strays, edit next_number)
  }
}

fn add_each<T: Timestamp>(
  edit roots: List<Node<T>>,
  take nodes: List<Node<T>>,
  edit next_number: Int,
) {
  claim is_union(roots, old roots, old nodes)
  claim if are_incomparable(old roots) { are_incomparable(roots) }

  for node in take nodes { add(edit roots, node, edit next_number) }
}

// In this order, only a tree that's about to be a root is compared with all the rest.
fn add_earliest_first<T: Timestamp>(
  edit roots: List<Node<T>>,
  take strays: List<Node<T>>,
  edit next_number: Int,
) {
  claim is_union(roots, old roots, old strays)
  claim if are_incomparable(old roots) { are_incomparable(roots) }

  while strays.size > 0 {
    decreases strays.size
    invariant every time: T {
      (holds(roots, time) or holds(strays, time))
        == (holds(old roots, time) or holds(old strays, time))
    }

    var top = strays.swap_remove(find_earliest(strays))
    top.gather(edit strays)
    add(edit roots, top, edit next_number)
  }
}

// Hangs trees under the roots, and returns those that no root is at or before.
fn hang_under<T: Timestamp>(
  edit roots: List<Node<T>>,
  take nodes: List<Node<T>>,
  next_number: Int,
) -> List<Node<T>> {
  claim every time: T {
    (holds(roots, time) or holds(result, time))
      == (holds(old roots, time) or holds(old nodes, time))
  }

  claim roots.size == old roots.size and every i, root in roots { root.time == (old roots)[i].time }
  claim every stray in result { has_root(old nodes, stray.time) }

  var by_number = List.filled_by(roots.size, at => (roots[at].mark, at)), strays = List<Node<T>>()
  by_number.sort_by_int(((number, _)) => number)
  for done, node in take nodes {
    invariant every time: T {
      (holds(roots, time) or holds(strays, time))
        == (holds(old roots, time) or holds((old nodes)[..done], time))
    }

    var tree = take node
    if find_parent(roots, by_number, tree.time, edit tree.mark) is some(at) {
      roots[at].later.push(tree)
    } else {
      tree.mark = next_number
      strays.push(tree)
    }
  }

  strays
}

// Returns the position of a root that's at or before `time`, given each root's number and position
// in order. The search resumes at `mark`, so each
// root turns a tree down once, however often the tree moves.
fn find_parent<T: Timestamp>(
  roots: [Node<T>],
  by_number: [(Int, Int)],
  time: T,
  edit mark: Int,
) -> Int? {
  proved require every entry in by_number { 0 <= entry.1 < roots.size }
  claim if result is some(at) {
    0 <= at < roots.size and roots[at].time.is_at_or_before(time)
  }

  untried = by_number[by_number.partition_point(((number, _)) => number < mark)..]

  // If the roots go in order, from either end, a tree under the middle one seldom has to move.
  (_, middle) = try untried.get(untried.size / 2)
  if roots[middle].time.is_at_or_before(time) { return middle }

  (number, first) = try untried.first_where(((_, at)) => roots[at].time.is_at_or_before(time))
  mark = number
  first
}

// Returns the position of a tree that has no other before it.
fn find_earliest<T: Timestamp>(trees: [Node<T>]) -> Size {
  claim if trees.size > 0 { result < trees.size }

  var earliest: Size = 0
  for at, tree in trees {
    if tree.time.is_at_or_before(trees[earliest].time) { earliest = at }
  }

  earliest
}

fn paired_off_with_byes<T: Timestamp>(take nodes: List<Node<T>>) -> List<Node<T>> {
  claim every time: T { holds(result, time) == holds(old nodes, time) }
  claim every root in result { has_root(old nodes, root.time) }

  var players = List<Node<T>>(), resting = List<Node<T>>()
  for done, node in take nodes {
    invariant every time: T {
      (holds(players, time) or holds(resting, time)) == holds((old nodes)[..done], time)
    }

    if node.byes == 0 {
      players.push(node)
    } else {
      resting.push(Node { ..node, byes: node.byes - 1 })
    }
  }

  resting.append(paired_off(players))
  resting
}

fn paired_off<T: Timestamp>(take nodes: List<Node<T>>) -> List<Node<T>> {
  claim every time: T { holds(result, time) == holds(old nodes, time) }
  claim every root in result { has_root(old nodes, root.time) }

  if nodes.size <= 1 { return nodes }
  var first_half = take nodes
  second_half = first_half.split_off(first_half.size / 2)
  merged(paired_off(first_half), paired_off(second_half))
}

// A node that's compared with many others earns as many byes, which spreads the cost over its
// moves. They have to run out, or times that could be compared might never be paired off again.
fn merged<T: Timestamp>(take roots: List<Node<T>>, take rivals: List<Node<T>>) -> List<Node<T>> {
  claim is_union(result, old roots, old rivals)

  byes = max(roots.size, rivals.size)
  if byes > few {
    give_byes(edit roots, byes)
    give_byes(edit rivals, byes)
  }

  link_each(edit roots, rivals)
  roots
}

fn link_each<T: Timestamp>(edit roots: List<Node<T>>, take nodes: List<Node<T>>) {
  claim is_union(roots, old roots, old nodes)

  for node in take nodes { link(edit roots, node) }
}

fn give_byes<T: Timestamp>(edit nodes: List<Node<T>>, byes: Size) {
  claim every time: T { holds(nodes, time) == holds(old nodes, time) }
  claim every node in nodes { has_root(old nodes, node.time) }

  for edit node in nodes { node.byes = byes }
}

// Replaces each tree whose top isn't one of the keys with the trees under it.
pub fn live_trees<T: Timestamp, V: Owned>(take top: Node<T>, keys: Map<T, V>) -> List<Node<T>> {
  claim never panics
  claim terminates
  claim every node in result { keys.has(node.time) }
  claim every time: T {
    if keys.has(time) and (old top).has(time) { holds(result, time) }
  }

  var unchecked: List<Node<T>> = [top], live = List<Node<T>>()
  while unchecked.pop() is some(node) {
    decreases unchecked.sum(tree => tree.size())
    invariant every time: T {
      if keys.has(time) and (old top).has(time) { holds(live, time) or holds(unchecked, time) }
    }

    if keys.has(node.time) { live.push(node) } else { unchecked.append(take node.later) }
  }

  live
}

pub spec fn Node.has(self, time: T) -> Bool {
  @time == time or any child in @later { child.has(time) }
}

spec fn Node.size(self) -> Int {
  claim result > 0

  1 + @later.sum(child => child.size())
}

pub spec fn holds<T: Timestamp>(nodes: [Node<T>], time: T) -> Bool {
  any node in nodes { node.has(time) }
}

pub spec fn has_root<T: Timestamp>(nodes: [Node<T>], time: T) -> Bool {
  any node in nodes { node.time == time }
}

// Whether a forest has just the times of two others, and no root that neither had.
spec fn is_union<T: Timestamp>(roots: [Node<T>], a: [Node<T>], b: [Node<T>]) -> Bool {
  (every time: T { holds(roots, time) == (holds(a, time) or holds(b, time)) })
    and every root in roots { has_root(a, root.time) or has_root(b, root.time) }
}

pub spec fn are_incomparable<T: Timestamp>(nodes: [Node<T>]) -> Bool {
  every i in 0..nodes.size {
    every j in 0..nodes.size { i == j or not nodes[i].time.is_at_or_before(nodes[j].time) }
  }
}

pub proof fn top_is_earliest<T: Timestamp>(node: Node<T>, time: T) {
  require is_partial_order<T>(), node.has(time)
  claim node.time.is_at_or_before(time)

  if node.later.first_where(child => child.has(time)) is some(child) {
    top_is_earliest(child, time)
  }
}
