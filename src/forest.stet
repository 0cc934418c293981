// A pairing heap for a partial order. Each time hangs under one that's at or before it, and no root
// is at or before another, so the roots are the earliest times. If the order is total, there's only
// one root, and this is an ordinary heap.

import ./timestamp { Timestamp, is_partial_order }

pub type Node<T: Timestamp> { pub readonly time: T, pub readonly later: List<Node<T>> }
  claim every child in @later { @time.is_at_or_before(child.time) }

pub fn Node.new(take time: T) -> Node<T> { Node { time, later: [] } }

// Adds a tree to a forest. It takes up to two comparisons for each root.
pub fn link<T: Timestamp>(edit roots: List<Node<T>>, take node: Node<T>) {
  claim every time: T {
    holds(roots, time) == (holds(old roots, time) or (old node).has(time))
  }

  claim every root in roots {
    root.time == (old node).time or has_root(old roots, root.time)
  }

  claim if are_incomparable(old roots) { are_incomparable(roots) }

  if roots.find_where(root => root.time.is_at_or_before(node.time)) is some(at) {
    roots[at].later.push(node)
    return
  }

  var top = take node, at: Size = 0
  while at < roots.size {
    invariant every time: T {
      (holds(roots, time) or top.has(time)) == (holds(old roots, time) or (old node).has(time))
    }

    invariant every root in roots { has_root(old roots, root.time) }
    invariant every i in 0..at { not top.time.is_at_or_before(roots[i].time) }
    invariant if are_incomparable(old roots) { are_incomparable(roots) }

    if top.time.is_at_or_before(roots[at].time) {
      top.later.push(roots.swap_remove(at))
    } else {
      at += 1
    }
  }

  roots.push(top)
}

// Adds many trees. They're first paired off as in a tournament. Linking them one at a time could
// hang them all under one root, to be linked again when it's removed, and so take quadratic time.
pub fn link_all<T: Timestamp>(edit roots: List<Node<T>>, take nodes: List<Node<T>>) {
  claim every time: T {
    holds(roots, time) == (holds(old roots, time) or holds(old nodes, time))
  }

  claim every root in roots {
    has_root(old roots, root.time) or has_root(old nodes, root.time)
  }

  claim if are_incomparable(old roots) { are_incomparable(roots) }
  claim never panics except ["deep recursion"]
  claim terminates

  link_each(edit roots, paired_off(nodes))
}

fn paired_off<T: Timestamp>(take nodes: List<Node<T>>) -> List<Node<T>> {
  claim every time: T { holds(result, time) == holds(old nodes, time) }
  claim every root in result { has_root(old nodes, root.time) }

  if nodes.size <= 1 { return nodes }
  var first_half = take nodes
  second_half = first_half.split_off(first_half.size / 2)
  var roots = paired_off(first_half)
  link_each(edit roots, paired_off(second_half))
  roots
}

fn link_each<T: Timestamp>(edit roots: List<Node<T>>, take nodes: List<Node<T>>) {
  claim every time: T {
    holds(roots, time) == (holds(old roots, time) or holds(old nodes, time))
  }

  claim every root in roots {
    has_root(old roots, root.time) or has_root(old nodes, root.time)
  }

  claim if are_incomparable(old roots) { are_incomparable(roots) }

  for node in take nodes { link(edit roots, node) }
}

// Replaces each tree whose top isn't one of the keys with the trees under it.
pub fn live_trees<T: Timestamp, V: Owned>(take top: Node<T>, keys: Map<T, V>) -> List<Node<T>> {
  claim never panics
  claim terminates
  claim every node in result { keys.has(node.time) }
  claim every time: T {
    if keys.has(time) and (old top).has(time) { holds(result, time) }
  }

  var unchecked: List<Node<T>> = [top], live = List<Node<T>>()
  while unchecked.pop() is some(node) {
    decreases unchecked.sum(tree => tree.size())
    invariant every time: T {
      if keys.has(time) and (old top).has(time) { holds(live, time) or holds(unchecked, time) }
    }

    if keys.has(node.time) { live.push(node) } else { unchecked.append(take node.later) }
  }

  live
}

pub spec fn Node.has(self, time: T) -> Bool {
  @time == time or any child in @later { child.has(time) }
}

spec fn Node.size(self) -> Int {
  claim result > 0

  1 + @later.sum(child => child.size())
}

pub spec fn holds<T: Timestamp>(nodes: [Node<T>], time: T) -> Bool {
  any node in nodes { node.has(time) }
}

pub spec fn has_root<T: Timestamp>(nodes: [Node<T>], time: T) -> Bool {
  any node in nodes { node.time == time }
}

pub spec fn are_incomparable<T: Timestamp>(nodes: [Node<T>]) -> Bool {
  every i in 0..nodes.size {
    every j in 0..nodes.size { i == j or not nodes[i].time.is_at_or_before(nodes[j].time) }
  }
}

pub proof fn top_is_earliest<T: Timestamp>(node: Node<T>, time: T) {
  require is_partial_order<T>(), node.has(time)
  claim node.time.is_at_or_before(time)

  if node.later.first_where(child => child.has(time)) is some(child) {
    top_is_earliest(child, time)
  }
}
