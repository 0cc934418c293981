// A pairing heap for a partial order. Each time hangs under one that's at or before it, and no root
// is at or before another, so the roots are the earliest times. If the order is total, there's only
// one root, and this is an ordinary heap.
//
// The basic step is `join`, which puts one tree among others: under one that's at or before it, or
// else on top of those that it's at or before. `plant` joins a tree to the roots, and that's all
// that it takes to add a time.
//
// When a root goes, `replant` finds new places for the trees that were under it. It pairs them off
// (tournament.stet), and if there were only a few, it plants each one that's left. But thousands of
// trees that can't be compared may lose thousands of roots in turn, and it would take cubic time to
// compare them with each other, or with all the roots, each time. So with more than a few:
// 1. A tree that has been compared with many others sits the tournament out (`Node.byes`).
// 2. `hang_under_roots` tries each tree on just the roots that it hasn't ruled out.
// 3. `plant_earliest_first` plants the strays, which no root would take.

part tournament

import ./timestamp { Timestamp, is_partial_order }

// Up to this many trees, it's cheaper to compare them all than to remember anything.
const few = 32

// `roots_so_far` counts all the roots that there have ever been. Only speed depends on it.
pub type Forest<T: Timestamp> { pub readonly roots: List<Node<T>>, roots_so_far: Int }
  claim are_incomparable(@roots)

// Only speed depends on `roots_ruled_out` and `byes`.
pub type Node<T: Timestamp> {
  pub readonly time: T,
  pub readonly later: List<Node<T>>,

  // Of all the roots so far, oldest first, how many are known to have no place for this node. A new
  // root has ruled out all that came before it, so sorting the roots by this puts the oldest first.
  roots_ruled_out: Int = 0,

  // How many more tournaments the node sits out, of those that have more than a few trees.
  byes: Size = 0,
}
  claim every child in @later { @time.is_at_or_before(child.time) }

fn Node.new(take time: T) -> Node<T> { Node { time, later: [] } }

pub fn Forest.new() -> Forest<T> { Forest { roots: [], roots_so_far: 0 } }

pub fn Forest.add(edit self, time: T) {
  claim is_union(@roots, old @roots, [Node(time)])

  @plant(Node(time))
}

// Removes a root whose time is no longer a key, and any other such times that come to the top.
pub fn Forest.remove_root<T: Timestamp, V: Owned>(edit self, at: Int, keys: Map<T, V>) {
  proved require 0 <= at < @roots.size
  claim never panics except ["deep recursion"]
  claim terminates
  claim every time: T {
    if keys.has(time) and holds(old @roots, time) { holds(@roots, time) }
  }

  claim every root in @roots {
    keys.has(root.time) or has_root((old @roots).without(at), root.time)
  }

  orphans = live_trees(@roots.swap_remove(at), keys)
  @replant(orphans)
}

// Starts again with just these keys.
pub fn Forest.rebuild<T: Timestamp, V: Owned>(edit self, keys: Map<T, V>) {
  claim never panics except ["deep recursion"]
  claim terminates
  claim every time: T {
    if keys.has(time) { holds(@roots, time) }
  }

  claim every root in @roots { keys.has(root.time) }

  @roots.clear()
  @replant(keys.map((key, _) => Node(key)))
}

fn Forest.plant(edit self, take tree: Node<T>) {
  claim every time: T {
    holds(@roots, time) == (holds(old @roots, time) or (old tree).has(time))
  }

  claim every root in @roots {
    root.time == (old tree).time or has_root(old @roots, root.time)
  }

  if join(edit @roots, tree) {
    @roots[@roots.size - 1].roots_ruled_out = @roots_so_far
    @roots_so_far +%= 1  // It could only wrap after centuries, and no answer would change.
  }
}

fn Forest.replant(edit self, take trees: List<Node<T>>) {
  claim is_union(@roots, old @roots, old trees)
  claim never panics except ["deep recursion"]
  claim terminates

  if trees.size <= few {
    @plant_each(paired_off(trees))
  } else {
    strays = @hang_under_roots(paired_off_with_byes(trees))
    @plant_earliest_first(strays)
  }
}

fn Forest.plant_each(edit self, take trees: List<Node<T>>) {
  claim is_union(@roots, old @roots, old trees)

  for tree in take trees { @plant(tree) }
}

// In this order, only a tree that's about to be a root is compared with all the rest.
fn Forest.plant_earliest_first(edit self, take strays: List<Node<T>>) {
  claim is_union(@roots, old @roots, old strays)

  while strays.size > 0 {
    decreases strays.size
    invariant every time: T {
      (holds(@roots, time) or holds(strays, time))
        == (holds(old @roots, time) or holds(old strays, time))
    }

    var top = strays.swap_remove(position_of_earliest(strays))
    top.gather(edit strays)
    @plant(top)
  }
}

// Hangs each tree under a root that's at or before it, and returns those that have no such root.
fn Forest.hang_under_roots(edit self, take trees: List<Node<T>>) -> List<Node<T>> {
  claim every time: T {
    (holds(@roots, time) or holds(result, time))
      == (holds(old @roots, time) or holds(old trees, time))
  }

  claim @roots.size == old @roots.size
    and every i, root in @roots { root.time == (old @roots)[i].time }
  claim every stray in result { has_root(old trees, stray.time) }

  var oldest_first = List.filled_by(@roots.size, at => (@roots[at].roots_ruled_out, at))
  oldest_first.sort_by_int(((older_roots, _)) => older_roots)

  var strays = List<Node<T>>()
  for done, next in take trees {
    invariant every time: T {
      (holds(@roots, time) or holds(strays, time))
        == (holds(old @roots, time) or holds((old trees)[..done], time))
    }

    var tree = take next
    if find_parent(@roots, oldest_first, tree.time, edit tree.roots_ruled_out) is some(at) {
      @roots[at].later.push(tree)
    } else {
      tree.roots_ruled_out = @roots_so_far
      strays.push(tree)
    }
  }

  strays
}

// Returns the position of a root that's at or before `time`. For each root, `oldest_first` has the
// number that came before it, and its position. The search skips those that are ruled out, so each
// root turns a tree down once, however often the tree moves.
fn find_parent<T: Timestamp>(
  roots: [Node<T>],
  oldest_first: [(Int, Int)],
  time: T,
  edit roots_ruled_out: Int,
) -> Int? {
  proved require every entry in oldest_first { 0 <= entry.1 < roots.size }
  claim if result is some(at) {
    0 <= at < roots.size and roots[at].time.is_at_or_before(time)
  }

  skipped = oldest_first.partition_point(((older_roots, _)) => older_roots < roots_ruled_out)
  untried = oldest_first[skipped..]

  // If the roots go in order, from either end, a tree under the middle one seldom has to move.
  (_, middle) = try untried.get(untried.size / 2)
  if roots[middle].time.is_at_or_before(time) { return middle }

  (before_first, first) = try untried.first_where(((_, at)) => roots[at].time.is_at_or_before(time))
  roots_ruled_out = before_first
  first
}

// Returns the position of a tree that has no other before it.
fn position_of_earliest<T: Timestamp>(trees: [Node<T>]) -> Size {
  claim if trees.size > 0 { result < trees.size }

  var earliest: Size = 0
  for at, tree in trees {
    if tree.time.is_at_or_before(trees[earliest].time) { earliest = at }
  }

  earliest
}

// Puts a tree among others, with up to two comparisons for each. Returns true if it's now the last
// of them, and false if it went under one.
fn join<T: Timestamp>(edit roots: List<Node<T>>, take node: Node<T>) -> ignorable Bool {
  claim if result { roots.size > 0 }
  claim every time: T {
    holds(roots, time) == (holds(old roots, time) or (old node).has(time))
  }

  claim every root in roots {
    root.time == (old node).time or has_root(old roots, root.time)
  }

  claim if are_incomparable(old roots) { are_incomparable(roots) }

  if roots.find_where(root => root.time.is_at_or_before(node.time)) is some(at) {
    roots[at].later.push(node)
    return false
  }

  var top = take node
  top.gather(edit roots)
  roots.push(top)
  true
}

// Takes in all the trees that this one is at or before. It's inline because it's the heap's inner
// loop, and as a call of its own it made ordinary batches 5 to 10% slower.
inline fn Node.gather(edit self, edit trees: List<Node<T>>) {
  claim @time == old @time and trees.size <= old trees.size
  claim every time: T {
    (holds(trees, time) or @has(time)) == (holds(old trees, time) or (old self).has(time))
  }

  claim every tree in trees {
    has_root(old trees, tree.time) and not @time.is_at_or_before(tree.time)
  }

  claim if are_incomparable(old trees) { are_incomparable(trees) }

  var at: Size = 0
  while at < trees.size {
    invariant every time: T {
      (holds(trees, time) or @has(time)) == (holds(old trees, time) or (old self).has(time))
    }

    if @time.is_at_or_before(trees[at].time) { @later.push(trees.swap_remove(at)) } else { at += 1 }
  }
}

// Replaces each tree whose top isn't one of the keys with the trees under it.
fn live_trees<T: Timestamp, V: Owned>(take top: Node<T>, keys: Map<T, V>) -> List<Node<T>> {
  claim never panics
  claim terminates
  claim every node in result { keys.has(node.time) }
  claim every time: T {
    if keys.has(time) and (old top).has(time) { holds(result, time) }
  }

  var unchecked: List<Node<T>> = [top], live = List<Node<T>>()
  while unchecked.pop() is some(node) {
    decreases unchecked.sum(tree => tree.size())
    invariant every time: T {
      if keys.has(time) and (old top).has(time) { holds(live, time) or holds(unchecked, time) }
    }

    if keys.has(node.time) { live.push(node) } else { unchecked.append(take node.later) }
  }

  live
}

pub spec fn Node.has(self, time: T) -> Bool {
  @time == time or any child in @later { child.has(time) }
}

spec fn Node.size(self) -> Int {
  claim result > 0

  1 + @later.sum(child => child.size())
}

pub spec fn holds<T: Timestamp>(nodes: [Node<T>], time: T) -> Bool {
  any node in nodes { node.has(time) }
}

pub spec fn has_root<T: Timestamp>(nodes: [Node<T>], time: T) -> Bool {
  any node in nodes { node.time == time }
}

// Whether a forest has just the times of two others, and no root that neither had.
spec fn is_union<T: Timestamp>(roots: [Node<T>], a: [Node<T>], b: [Node<T>]) -> Bool {
  (every time: T { holds(roots, time) == (holds(a, time) or holds(b, time)) })
    and every root in roots { has_root(a, root.time) or has_root(b, root.time) }
}

spec fn are_incomparable<T: Timestamp>(nodes: [Node<T>]) -> Bool {
  every i in 0..nodes.size {
    every j in 0..nodes.size { i == j or not nodes[i].time.is_at_or_before(nodes[j].time) }
  }
}

pub proof fn top_is_earliest<T: Timestamp>(node: Node<T>, time: T) {
  require is_partial_order<T>(), node.has(time)
  claim node.time.is_at_or_before(time)

  if node.later.first_where(child => child.has(time)) is some(child) {
    top_is_earliest(child, time)
  }
}
