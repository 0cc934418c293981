// A map whose keys are times, and which always knows the earliest of them.

import ./forest { Forest }
import ./timestamp { Timestamp, is_partial_order }

// Only a root can be found by its time, so when another key is removed, its node stays until it
// comes to the top or the forest is rebuilt. `stale` counts the nodes that have been left like that
// since the last rebuild.
pub type TimeMap<T: Timestamp, V: Owned> { entries: Map<T, V>, heap: Forest<T>, stale: Size }
  claim every time: T {
    if @entries.has(time) { forest.holds(@heap.roots, time) }
  }
  claim if is_partial_order<T>() {
    every root in @heap.roots { @entries.has(root.time) }
  }
  claim @stale <= @entries.size

pub fn TimeMap.new() -> TimeMap<T, V> {
  claim result.frontier().is_empty() and every time: T { result.get(time) is none }

  TimeMap { entries: Map(), heap: Forest.new(), stale: 0 }
}

pub fn TimeMap.get(self, time: T) -> edit V? { @entries.get(time) }

pub fn TimeMap.keys(self) -> List<T> {
  claim every time: T { result.has(time) == @has(time) }

  @entries.keys()
}

// Returns the keys that have no other key before them, in no particular order.
pub fn TimeMap.earliest(self) -> List<T> {
  claim result == @frontier()

  @heap.roots.map(root => root.time)
}

// Returns one of the earliest keys.
pub fn TimeMap.first(self) -> T? {
  claim if result is none {
    every time: T { not @has(time) }
  }

  claim if result is some(time) and is_partial_order<T>() {
    @has(time) and every other: T {
      if @has(other) and other.is_at_or_before(time) { other == time }
    }
  } by {
    frontier_is_earliest(self)
  }

  @heap.roots.first()?.time
}

// Returns one of the earliest keys that passes a test, and its position among them. It searches
// from `start`, and then from the beginning. Removing a key seldom changes those before it, so a
// caller that resumes there doesn't test them again each time.
pub fn TimeMap.find_earliest_where(self, start: Size, passes: pure fn(T) -> Bool) -> (Size, T)? {
  claim if result is some((_, time)) {
    @frontier().has(time) and passes(time)
  } else {
    every time in @frontier() { not passes(time) }
  }

  split = min(start, @heap.roots.size)
  at = @heap.roots[split..].find_where(root => passes(root.time)).map(offset => split + offset)
    else try @heap.roots[..split].find_where(root => passes(root.time))
  (at, @heap.roots[at].time)
}

pub fn TimeMap.is_earliest(self, time: T) -> Bool {
  claim result == @frontier().has(time)

  @heap.roots.any(root => root.time == time)
}

// Whether some key is at or before `time`.
pub fn TimeMap.covers(self, time: T) -> Bool {
  claim result == has_at_or_before(@frontier(), time)

  @heap.roots.any(root => root.time.is_at_or_before(time))
}

// Adds a key that isn't in the map.
pub fn TimeMap.insert(edit self, time: T, take value: V) {
  claim never panics
  claim terminates
  claim identical(@get(time), some(old value))
  claim every other: T {
    other == time or identical(@get(other), (old self).get(other))
  }

  @entries[time] = value
  @heap.add(time)
}

pub fn TimeMap.remove(edit self, time: T) {
  claim never panics except ["deep recursion"]
  claim terminates
  claim not @has(time) and @size() == (old self).size() - Int((old self).has(time))
  claim every other: T {
    other == time or identical(@get(other), (old self).get(other))
  }

  _ = @entries.swap_remove(time)
  if @heap.roots.find_where(root => root.time == time) is some(at) {
    @heap.remove_root(at, @entries)
  } else {
    @stale += 1
  }

  // Without this, a time that stayed put would keep every later one that came and went.
  if @stale > @entries.size {
    @heap.rebuild(@entries)
    @stale = 0
  }
}

// Returns the times that have no other before them, once each and in no particular order.
pub fn earliest_of<T: Timestamp>(times: [T]) -> List<T> {
  claim never panics
  claim terminates
  claim if is_partial_order<T>() { are_earliest_of(result, times) }

  var map = TimeMap<T, ()>.new()
  for done, time in times {
    invariant every t: T { map.has(t) == times[..done].has(t) }

    if map.get(time) is none { map.insert(time, ()) }
  }

  proof if is_partial_order<T>() { frontier_is_earliest(map) }
  map.earliest()
}

pub spec fn TimeMap.has(self, time: T) -> Bool { @entries.has(time) }

pub spec fn TimeMap.times(self) -> [T] {
  claim every time: T {
    if @has(time) { result.has(time) }
  }

  @entries.entry_list().map(entry => entry.key)
}

pub spec fn TimeMap.size(self) -> Int { @entries.size }

pub spec fn TimeMap.frontier(self) -> [T] { @heap.roots.map(root => root.time) }

pub spec fn has_at_or_before<T: Timestamp>(times: [T], time: T) -> Bool {
  any earlier in times { earlier.is_at_or_before(time) }
}

pub spec fn has_same_times<T: Timestamp>(a: [T], b: [T]) -> Bool {
  claim if result {
    every time: T { has_at_or_before(a, time) == has_at_or_before(b, time) }
  }

  every time: T { a.has(time) == b.has(time) }
}

pub spec fn are_earliest_of<T: Timestamp>(earliest: [T], times: [T]) -> Bool {
  is_antichain(earliest)
    and (every time in earliest { times.has(time) })
    and every time in times { has_at_or_before(earliest, time) }
}

pub spec fn is_antichain<T: Timestamp>(times: [T]) -> Bool {
  every i in 0..times.size {
    every j in 0..times.size { i == j or not times[i].is_at_or_before(times[j]) }
  }
}

// The frontier is exactly the earliest keys, once each.
pub proof fn frontier_is_earliest<T: Timestamp, V: Owned>(map: TimeMap<T, V>) {
  require is_partial_order<T>()
  claim is_antichain(map.frontier())
  claim every time in map.frontier() { map.has(time) }
  claim every time: T {
    if map.has(time) { has_at_or_before(map.frontier(), time) }
  } by {
    if map.heap.roots.find_where(root => root.has(time)) is some(at) {
      forest.top_is_earliest(map.heap.roots[at], time)
    }
  }
}

// A frontier is settled by the times that it keeps open.
pub proof fn same_cover_same_times<T: Timestamp>(a: [T], b: [T]) {
  require is_partial_order<T>(), is_antichain(a), is_antichain(b)
  require every time: T { has_at_or_before(a, time) == has_at_or_before(b, time) }
  claim has_same_times(a, b)
}
