// Finds the work that could reach a stage at or before a deadline.
//
// The frontiers can't say, since they hide all but the earliest work, and a step can't be run
// backward. So this searches forward from each item. What one search learns often settles the
// next: if a time at some stage is soon enough then so is each earlier one, and if it's too late
// then so is each later one.

import random
import ./counts { Counts, Work }
import ./frontiers { Frontiers }
import ./graph { Graph, stage_at }
import ./timestamp { Timestamp }
import ./walk { Walk }

// What's known about work at one stage: the latest times that are soon enough, and the earliest
// that are too late.
type Bounds<T: Timestamp> { soon_enough: List<T> = [], too_late: List<T> = [] }

// `bounds` has just the stages that work could pass through on its way.
type Search<T: Timestamp> { deadline: T, bounds: Map<Size, Bounds<T>> }

pub fn blockers<T: Timestamp>(
  graph: Graph<T>,
  held: Counts<T>,
  frontiers: Frontiers<T>,
  target: Size,
  deadline: T,
) -> List<Work<T>> {
  if not frontiers.covers(target, deadline) { return [] }
  stages = open_stages_before(graph, frontiers, target, deadline)
  var search = Search { deadline, bounds: Map.of(stages, stage => (stage, Bounds<T> {})) }
  search.bounds[target].soon_enough.push(deadline)

  // In rising order, each of a stage's items would be later than all that are known to be soon
  // enough, and need a search of its own. In a shuffled order, few of them do.
  suspects = stages.flat_map(stage => held.work_at(stage_at(stage)))
  var order = List.filled_by(suspects.size, index => index), rng = random.new(0)
  rng.shuffle(edit order)

  var is_blocker = List.filled(suspects.size, false)
  for index in order {
    is_blocker[index] = search.can_arrive(graph, suspects[index].stage.index, suspects[index].time)
  }

  var found = List<Work<T>>()
  for index, work in take suspects {
    if is_blocker[index] { found.push(work) }
  }

  found
}

// Returns the target and the stages that lead to it, nearest first. Work can't get through a stage
// that has finished with the deadline, so the search stops at those.
fn open_stages_before<T: Timestamp>(
  graph: Graph<T>,
  frontiers: Frontiers<T>,
  target: Size,
  deadline: T,
) -> List<Size> {
  var stages: List<Size> = [target], seen = Set.of([target]), done = 0
  while done < stages.size {
    for source in graph.sources[stages[done]] {
      if seen.add(source) and frontiers.covers(source, deadline) { stages.push(source) }
    }

    done += 1
  }

  stages
}

// Returns none if it will take a search to tell whether work at this stage and time is soon enough.
fn Search.verdict(self, stage: Size, time: T) -> Bool? {
  bounds = @bounds.get(stage) else return false
  if not time.is_at_or_before(@deadline) { return false }
  if bounds.soon_enough.any(known => time.is_at_or_before(known)) { return true }
  if bounds.too_late.any(known => known.is_at_or_before(time)) { return false }
  none
}

// Follows work from one stage and time, earliest arrivals first, until it's known to be soon enough
// or has nowhere new to go.
fn Search.can_arrive(edit self, graph: Graph<T>, start: Size, start_time: T) -> Bool {
  if @verdict(start, start_time) is some(verdict) { return verdict }

  var walk = Walk.new(start, start_time)
  while walk.next() is some((stage, time)) {
    for connection in graph.outgoing[stage] {
      arrival = connection.arrival(time) else continue
      verdict = @verdict(connection.to, arrival)
      if verdict == true {
        @learn_path(walk.came_from, (stage, time))
        return true
      }

      if verdict is none { walk.add((stage, time), (connection.to, arrival)) }
    }
  }

  for stage, times in walk.visited {
    for time in times { @bounds[stage].learn_too_late(time) }
  }

  false
}

// Notes that each place on the way to `end` was soon enough.
fn Search.learn_path(edit self, came_from: Map<(Size, T), (Size, T)>, end: (Size, T)) {
  var place = copy end
  loop {
    @bounds[place.0].learn_soon_enough(place.1)
    place = came_from.get(place) else return
  }
}

fn Bounds.learn_soon_enough(edit self, time: T) {
  @soon_enough.retain(known => not known.is_at_or_before(time))
  @soon_enough.push(time)
}

fn Bounds.learn_too_late(edit self, time: T) {
  @too_late.retain(known => not time.is_at_or_before(known))
  @too_late.push(time)
}
