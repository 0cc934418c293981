// The bookkeeping of a search forward from one stage and time, earliest arrivals first.

import ./agenda { Agenda }
import ./time_map { has_at_or_before }
import ./timestamp { Timestamp, is_partial_order }

pub type Walk<T: Timestamp> {
  start: (Size, T),
  queue: Agenda<T>,
  pub readonly visited: Map<Size, List<T>>,
  pub readonly came_from: Map<(Size, T), (Size, T)>,
}
  // Each place that's been found is still in the queue, or has been passed.
  claim every s: Size {
    every t: T {
      if @queue.pending(s, t) != 0 {
        @has_found(s, t)
      } else {
        not is_partial_order<T>() or not @has_found(s, t) or @has_passed(s, t)
      }
    }
  }

pub fn Walk.new(stage: Size, time: T) -> Walk<T> {
  claim result.came_from.is_empty() and result.visited.is_empty()
  claim every s: Size {
    every t: T { result.has_found(s, t) == (s == stage and t == time) }
  }

  var queue = Agenda<T>.new()
  queue.add(stage, time, 1)
  Walk { start: (stage, time), queue, visited: Map(), came_from: Map() }
}

// Notes that one place leads to another, unless that one has been found already.
pub fn Walk.add(edit self, from: (Size, T), to: (Size, T)) {
  claim identical(@visited, old @visited)
  claim every s: Size {
    every t: T {
      @has_found(s, t) == ((old self).has_found(s, t) or (s, t) == to)
    }
  }

  claim every place, source in @came_from {
    (old @came_from).get(place) == source or (place == to and source == from)
  }

  if to != @start and not @came_from.has(to) {
    @came_from[to] = from
    @queue.add(to.0, to.1, 1)
  }
}

// Visits a place that's been found. It skips those whose stage was visited at an earlier time,
// which is why a walk doesn't go round a loop.
pub fn Walk.next(edit self) -> (Size, T)? {
  claim identical(@came_from, old @came_from)
  claim if result is some((stage, time)) { @has_found(stage, time) }
  claim every s: Size {
    every t: T {
      @has_found(s, t) == (old self).has_found(s, t)
        and @has_visited(s, t) == ((old self).has_visited(s, t) or result == (s, t))
    }
  }

  claim every s: Size {
    every t: T {
      if result is none and is_partial_order<T>() and @has_found(s, t) { @has_passed(s, t) }
    }
  }

  while @queue.next() is some(visit) {
    invariant identical(@visited, old @visited)
    invariant every s: Size {
      every t: T {
        if @queue.pending(s, t) != 0 {
          (old self).has_found(s, t)
        } else {
          not is_partial_order<T>() or not (old self).has_found(s, t) or (old self).has_passed(s, t)
        }
      }
    }

    if visit_first(edit @visited, visit.stage, visit.time) { return (visit.stage, visit.time) }
  }

  none
}

pub fn Walk.visits_to(self, stage: Size) -> List<T> {
  claim result == @times_at(stage)

  if @visited.get(stage) is some(times) { times } else { [] }
}

// Notes a visit, unless there's been one to this stage at or before this time.
fn visit_first<T: Timestamp>(edit visited: Map<Size, List<T>>, stage: Size, time: T) -> Bool {
  claim result == not has_at_or_before(times_at(old visited, stage), time)
  claim if not result { identical(visited, old visited) }
  claim every s: Size {
    times_at(visited, s)
      == times_at(old visited, s) + if result and s == stage { [time] } else { [] }
  }

  if visited.get(stage) is some(times) and times.any(earlier => earlier.is_at_or_before(time)) {
    return false
  }

  visited.get_or_insert(stage, []).push(time)
  true
}

pub spec fn Walk.has_found(self, stage: Size, time: T) -> Bool {
  (stage, time) == @start or @came_from.has((stage, time))
}

pub spec fn Walk.has_visited(self, stage: Size, time: T) -> Bool {
  times_at(@visited, stage).has(time)
}

pub spec fn Walk.times_at(self, stage: Size) -> [T] { times_at(@visited, stage) }

// Whether the walk has visited the same places as it had, and still has all that it had found.
pub spec fn Walk.extends(self, before: Walk<T>) -> Bool {
  identical(@visited, before.visited) and every s: Size {
    every t: T {
      if before.has_found(s, t) { @has_found(s, t) }
    }
  }
}

// Whether the stage has been visited at or before this time.
pub spec fn Walk.has_passed(self, stage: Size, time: T) -> Bool {
  has_at_or_before(times_at(@visited, stage), time)
}

spec fn times_at<T: Timestamp>(visited: Map<Size, List<T>>, stage: Size) -> [T] {
  if visited.get(stage) is some(times) { times } else { [] }
}
