// Follows work all the way to one stage, and remembers when it could arrive. A search for blockers
// can stop sooner, but what it learns is only of use for its own deadline.

import ./agenda { Agenda, add_reasons }
import ./counts { Work }
import ./graph { Connection, Graph }
import ./paths { Place, could_reach, preserves_order }
import ./question { Question, open_work_stays_open }
import ./time_map { has_at_or_before }
import ./timestamp { Timestamp, is_partial_order }
import ./walk { explore }

// Work is only followed through `stages`.
pub type Forecast<T: Timestamp> {
  pub readonly graph: ProofOnly<Graph<T>>,
  pub readonly stages: Set<Size>,
  pub readonly target: Size,
  arrivals: Map<(Size, T), List<T>>,
}
  claim every from, times in @arrivals {
    foretells(@graph, @stages, Place { stage: from.0, time: from.1 }, @target, times)
  }

pub fn Forecast.new(graph: Graph<T>, take stages: Set<Size>, target: Size) -> Forecast<T> {
  claim identical(result.graph, graph)
    and identical(result.stages, old stages)
    and result.target == target

  Forecast { graph: proof_only(graph), stages, target, arrivals: Map() }
}

// Says for each suspect whether it could arrive in time.
pub fn Forecast.judge(
  edit self,
  graph: Graph<T>,
  suspects: [Work<T>],
  deadline: T,
  question: ProofOnly<Question<T>>,
) -> List<Bool> {
  proved require identical(graph, @graph) and identical(graph, question.graph)
  proved require question.goal == Place { stage: @target, time: deadline }
  proved require question.stays_in(@stages.keys()) and question.are_suspects(suspects)
  claim never panics except [Connection.arrival, Agenda.next, add_reasons, "deep recursion"]
  claim @is_like(old self)
  claim question.are_answers(suspects, result)

  var is_blocker = List<Bool>()
  for done, Work { stage, time, .. } in suspects {
    invariant @is_like(old self) and is_blocker.size == done
    invariant every i in 0..done {
      question.is_answer(suspects[i].stage.index, suspects[i].time, is_blocker[i])
    }

    proof open_work_keeps_to(question, @stages, Place { stage: stage.index, time })
    is_blocker.push(
      time.is_at_or_before(deadline) and @is_in_time(graph, stage.index, time, deadline)
    )
  }

  is_blocker
}

// Whether work at this stage and time could reach the target at or before the deadline.
fn Forecast.is_in_time(edit self, graph: Graph<T>, stage: Size, time: T, deadline: T) -> Bool {
  spec origin = Place { stage, time }
  spec goal = Place { stage: old @target, time: deadline }

  proved require identical(graph, @graph) and stage < graph.outgoing.size
  claim never panics except [Connection.arrival, Agenda.next, add_reasons, "deep recursion"]
  claim @is_like(old self)
  claim if keeps_to(graph, @stages, origin, goal) { result == could_reach(graph, origin, goal) }

  if @arrivals.get((stage, time)) is some(times) { return is_any_by(times, deadline) }
  times = earliest_arrivals(graph, @stages, stage, time, @target)
  is_in_time = is_any_by(times, deadline)
  @arrivals[(stage, time)] = times
  is_in_time
}

fn is_any_by<T: Timestamp>(times: [T], deadline: T) -> Bool {
  claim result == has_at_or_before(times, deadline)

  times.any(time => time.is_at_or_before(deadline))
}

fn earliest_arrivals<T: Timestamp>(
  graph: Graph<T>,
  stages: Set<Size>,
  start: Size,
  start_time: T,
  target: Size,
) -> List<T> {
  spec origin = Place { stage: start, time: start_time }

  proved require start < graph.outgoing.size
  claim never panics except [Connection.arrival, Agenda.next, add_reasons, "deep recursion"]
  claim foretells(graph, stages, origin, target, result)

  walk = explore(graph, start, start_time, stage => stages.has(stage), (_, _) => none)
  walk.visits_to(target)
}

// Whether the two are for the same graph, stages and target.
pub spec fn Forecast.is_like(self, other: Forecast<T>) -> Bool {
  identical(@graph, other.graph) and identical(@stages, other.stages) and @target == other.target
}

// What a forecast relies on: connections preserve order, and each way from the origin to the goal
// is within the stages.
spec fn keeps_to<T: Timestamp>(
  graph: Graph<T>,
  stages: Set<Size>,
  origin: Place<T>,
  goal: Place<T>,
) -> Bool {
  is_partial_order<T>() and preserves_order(graph) and every place: Place<T> {
    if could_reach(graph, origin, place) and could_reach(graph, place, goal) {
      stages.has(place.stage)
    }
  }
}

// Whether these times say which deadlines work at the origin could meet at the target.
spec fn foretells<T: Timestamp>(
  graph: Graph<T>,
  stages: Set<Size>,
  origin: Place<T>,
  target: Size,
  times: [T],
) -> Bool {
  every time: T {
    if keeps_to(graph, stages, origin, Place { stage: target, time }) {
      has_at_or_before(times, time) == could_reach(graph, origin, Place { stage: target, time })
    }
  }
}

// Open work only gets to open places, so its ways to the goal are within the stages.
proof fn open_work_keeps_to<T: Timestamp>(
  question: Question<T>,
  stages: Set<Size>,
  origin: Place<T>,
) {
  require question.stays_in(stages.keys())
  claim if question.is_fair() and question.is_open(origin.stage, origin.time) {
    keeps_to(question.graph, stages, origin, question.goal)
      and (origin.time.is_at_or_before(question.goal.time)
        or not question.is_in_time(origin.stage, origin.time))
  } by {
    paths.later_than_goal_is_too_late(question.graph, question.goal)
    open_work_stays_open(question, origin)
  }
}
