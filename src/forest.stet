// A pairing heap for a partial order. Each time hangs under one that's at or before it, and no root
// is at or before another, so the roots are the earliest times. If the order is total, there's only
// one root, and this is an ordinary heap.

import ./timestamp { Timestamp }

pub data Node<T: Timestamp> { time: T, later: List<Node<T>> = [] }

// Adds a tree to a forest. It takes up to two comparisons for each root.
pub fn link<T: Timestamp>(edit roots: List<Node<T>>, take node: Node<T>) {
  if roots.find_where(root => root.time.is_at_or_before(node.time)) is some(at) {
    roots[at].later.push(node)
    return
  }

  var top = take node, at: Size = 0
  while at < roots.size {
    if top.time.is_at_or_before(roots[at].time) {
      top.later.push(roots.swap_remove(at))
    } else {
      at += 1
    }
  }

  roots.push(top)
}

// Adds many trees. They're first paired off as in a tournament. Linking them one at a time could
// hang them all under one root, to be linked again when it's removed, and so take quadratic time.
pub fn link_all<T: Timestamp>(edit roots: List<Node<T>>, take nodes: List<Node<T>>) {
  for node in take paired_off(nodes) { link(edit roots, node) }
}

fn paired_off<T: Timestamp>(take nodes: List<Node<T>>) -> List<Node<T>> {
  if nodes.size <= 1 { return nodes }
  var first_half = take nodes
  second_half = first_half.split_off(first_half.size / 2)
  var roots = paired_off(first_half)
  for node in take paired_off(second_half) { link(edit roots, node) }
  roots
}
