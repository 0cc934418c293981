import random
import ./forest { Node }

type Coordinate = Int where 0 <= it <= 3

// One point is before another if it's no greater in either coordinate.
data Point { x: Coordinate, y: Coordinate }

Point is Timestamp {
  Step = ()
  fn is_at_or_before(self, other: Point) -> Bool { @x <= other.x and @y <= other.y }
  fn advance(self, _step: ()) -> Point? { self }
}

// Adds each point if it's absent, and otherwise removes it.
fn check_toggles(points: [Point]) {
  var map = TimeMap<Point, Int>.new(), model = Map<Point, Int>()
  for index, point in points {
    expect map.get(point) == model.get(point)
    expect map.covers(point) == model.any((key, _) => key.is_at_or_before(point))
    if model.swap_remove(point) is not none {
      map.remove(point)
    } else {
      model[point] = index
      map.insert(point, index)
    }

    keys = model.keys()
    earliest = keys.filter(key => keys.all(other => other == key or not other.is_at_or_before(key)))
    expect map.earliest().size == earliest.size and Set.of(map.earliest()) == Set.of(earliest)
    expect map.first() == map.earliest().first()
  }
}

test "the earliest keys are those that a search of all the keys finds" (points: List<Point>) {
  check_toggles(points)
}

test "the earliest keys are those that a search of all the keys finds, over a long run" (
  seed: u64,
) {
  var rng = random.new(seed)
  check_toggles(List.filled_by(300, _ => Point { x: rng.below(4), y: rng.below(4) }))
}

fn node_count(nodes: [Node<Int>]) -> Int { nodes.sum(node => 1 + node_count(node.later)) }

test "times that come and go behind one that stays don't pile up" {
  var map = TimeMap<Int, ()>.new()
  map.insert(0, ())
  for time in 1..1000 {
    map.insert(time, ())
    map.remove(time)
  }

  expect map.earliest() == [0] and node_count(map.heap.roots) <= 2
}
