// Pairs trees off before they're planted, so that there are fewer of them. Planting them one at a
// time could hang them all under one root, to be planted again when it's removed, and so take
// quadratic time.

part of forest

// Leaves out the trees that have a bye, and uses one up for each.
fn paired_off_with_byes<T: Timestamp>(take nodes: List<Node<T>>) -> List<Node<T>> {
  claim every time: T { holds(result, time) == holds(old nodes, time) }
  claim every root in result { has_root(old nodes, root.time) }

  var players = List<Node<T>>(), resting = List<Node<T>>()
  for done, node in take nodes {
    invariant every time: T {
      (holds(players, time) or holds(resting, time)) == holds((old nodes)[..done], time)
    }

    if node.byes == 0 {
      players.push(node)
    } else {
      resting.push(Node { ..node, byes: node.byes - 1 })
    }
  }

  resting.append(paired_off(players))
  resting
}

fn paired_off<T: Timestamp>(take nodes: List<Node<T>>) -> List<Node<T>> {
  claim every time: T { holds(result, time) == holds(old nodes, time) }
  claim every root in result { has_root(old nodes, root.time) }

  if nodes.size <= 1 { return nodes }
  var first_half = take nodes
  second_half = first_half.split_off(first_half.size / 2)
  merged(paired_off(first_half), paired_off(second_half))
}

// A node that's compared with many others earns as many byes, which spreads the cost over its
// moves. They have to run out, or times that could be compared might never be paired off again.
fn merged<T: Timestamp>(take roots: List<Node<T>>, take rivals: List<Node<T>>) -> List<Node<T>> {
  claim is_union(result, old roots, old rivals)

  byes = max(roots.size, rivals.size)
  if byes > few {
    give_byes(edit roots, byes)
    give_byes(edit rivals, byes)
  }

  for rival in take rivals { join(edit roots, rival) }
  roots
}

fn give_byes<T: Timestamp>(edit nodes: List<Node<T>>, byes: Size) {
  claim every time: T { holds(nodes, time) == holds(old nodes, time) }
  claim every node in nodes { has_root(old nodes, node.time) }

  for edit node in nodes { node.byes = byes }
}
