// A map whose keys are times, and which always knows the earliest of them.

import ./forest { Node }
import ./timestamp { Timestamp }

// Every key is in the forest, and every root is a key. Other nodes can't be found by their time, so
// when a key is removed, its node stays until it comes to the top or the forest is rebuilt. `stale`
// counts the nodes that have been left like that since the last rebuild.
pub type TimeMap<T: Timestamp, V: Owned> { entries: Map<T, V>, roots: List<Node<T>>, stale: Size }

pub fn TimeMap.new() -> TimeMap<T, V> { TimeMap { entries: Map(), roots: [], stale: 0 } }

pub fn TimeMap.get(self, time: T) -> edit V? { @entries.get(time) }

// Returns the keys that have no other key before them, in no particular order.
pub fn TimeMap.earliest(self) -> List<T> { @roots.map(root => root.time) }

// Returns one of the earliest keys.
pub fn TimeMap.first(self) -> T? { @roots.first()?.time }

// Whether some key is at or before `time`.
pub fn TimeMap.covers(self, time: T) -> Bool { @roots.any(root => root.time.is_at_or_before(time)) }

// Adds a key that isn't in the map.
pub fn TimeMap.insert(edit self, time: T, take value: V) {
  @entries[time] = value
  forest.link(edit @roots, Node(time))
}

pub fn TimeMap.remove(edit self, time: T) {
  _ = @entries.swap_remove(time)
  if @roots.find_where(root => root.time == time) is some(at) {
    orphans = forest.live_trees(@roots.swap_remove(at), @entries)
    forest.link_all(edit @roots, orphans)
  } else {
    @stale += 1
  }

  // Without this, a time that stayed put would keep every later one that came and went.
  if @stale > @entries.size {
    @roots.clear()
    forest.link_all(edit @roots, @entries.map((key, _) => Node(key)))
    @stale = 0
  }
}
