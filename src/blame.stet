// Finds the work that could reach a stage at or before a deadline.

part proofs/blame

import ./agenda { Agenda, add_reasons }
import ./counts { Work, WorkKind, has_no_repeats, is_listed }
import ./forecast { Forecast, keeps_to }
import ./frontiers { Frontiers }
import ./graph { Connection, Graph, connects }
import ./held { Held }
import ./paths {
  Place, Route, brings_work, could_arrive, could_reach, gets_to, is_path, leads, never_turns_back,
  preserves_order,
}
import ./question { Question, in_time_means_open, open_work_stays_open }
import ./search { Search }
import ./timestamp { Timestamp, is_partial_order }
import ./upstream { open_stages_before, open_stages_for_any }

// One of the times in a stage's frontier, and the work that could arrive there at that time.
pub data Holdup<T: Timestamp> { time: T, work: List<Work<T>> }

// The blockers for one deadline, and how many stages the items' searches visited in all.
pub data Blame<T: Timestamp> { work: List<Work<T>>, visits: Int }

pub fn blockers<T: Timestamp>(
  graph: Graph<T>,
  held: Held<T>,
  frontiers: Frontiers<T>,
  target: Size,
  deadline: T,
) -> Blame<T> {
  spec goal = Place { stage: target, time: deadline }
  spec question = Question { graph, frontiers, goal }

  proved require if question.is_fair() { question.expects(held) }
  proved require target < graph.outgoing.size
  proved require held.has_stages(graph.outgoing.size)
    and frontiers.stage_count() == graph.outgoing.size
  claim never panics except [Connection.arrival, Agenda.next, add_reasons, "deep recursion"]
  claim if question.is_fair() { are_blockers(graph, held, goal, result.work) }

  proof in_time_means_open(question)
  if not frontiers.covers(target, deadline) { return Blame { work: [], visits: 0 } }
  stages = open_stages_before(graph, frontiers, target, deadline)
  var search = Search.new(stages, target, deadline, proof_only(question))
  suspects = held.work_in(stages)
  is_blocker = search.judge(graph, suspects)

  spec all = suspects
  found = marked(suspects, is_blocker)
  proof marked_are_blockers(question, held, stages, all, is_blocker, found)
  Blame { work: found, visits: search.visits }
}

// Returns each time in the target's frontier, with its blockers.
//
// Items that can't be compared teach a search nothing about each other, and then each deadline
// searches from them all again. So once that has cost as much as a forecast of every item would,
// the other deadlines use one.
pub fn holdups<T: Timestamp>(
  graph: Graph<T>,
  held: Held<T>,
  frontiers: Frontiers<T>,
  target: Size,
) -> List<Holdup<T>> {
  proved require every goal: Place<T> {
    question = Question { graph, frontiers, goal }
    if question.is_fair() { question.expects(held) }
  }

  proved require target < graph.outgoing.size
  proved require held.has_stages(graph.outgoing.size)
    and frontiers.stage_count() == graph.outgoing.size
  claim never panics except [Connection.arrival, Agenda.next, add_reasons, "deep recursion"]
  claim result.map(holdup => holdup.time) == frontiers.at(target)
  claim every holdup in result { explains(graph, held, frontiers, target, holdup) }

  // The first deadline always gets a search, so a frontier of one time costs no more than that.
  deadlines = frontiers.earliest(target)
  stages = open_stages_for_any(graph, frontiers, target, deadlines[min(1, deadlines.size)..])
  var visits_left = i128(stages.size) * held.work_in(stages.keys()).size
  var forecast = Forecast.new(graph, stages, target), found = List<Holdup<T>>()
  for done, time in deadlines {
    invariant found.map(holdup => holdup.time) == deadlines[..done]

    if visits_left >= 0 {
      Blame { work, visits } = take blockers(graph, held, frontiers, target, time)
      visits_left -= visits
      found.push(Holdup { time, work })
    } else {
      work = forecast_blockers(graph, held, frontiers, edit forecast, time)
      found.push(Holdup { time, work })
    }
  }

  found
}

// Returns the same list as `blockers`, in the same order.
fn forecast_blockers<T: Timestamp>(
  graph: Graph<T>,
  held: Held<T>,
  frontiers: Frontiers<T>,
  edit forecast: Forecast<T>,
  deadline: T,
) -> List<Work<T>> {
  spec goal = Place { stage: old forecast.target, time: deadline }
  spec question = Question { graph, frontiers, goal }

  proved require identical(graph, forecast.graph) and question.stays_in(forecast.stages.keys())
  proved require if question.is_fair() { question.expects(held) }
  proved require forecast.target < graph.outgoing.size
  proved require held.has_stages(graph.outgoing.size)
    and frontiers.stage_count() == graph.outgoing.size
  claim never panics except [Connection.arrival, Agenda.next, add_reasons, "deep recursion"]
  claim forecast.is_like(old forecast)
  claim if question.is_fair() { are_blockers(graph, held, goal, result) }

  stages = open_stages_before(graph, frontiers, forecast.target, deadline)
  suspects = held.work_in(stages)

  var is_blocker = List<Bool>()
  for done, Work { stage, time, .. } in suspects {
    invariant forecast.is_like(old forecast) and is_blocker.size == done
    invariant every i in 0..done {
      question.is_answer(suspects[i].stage.index, suspects[i].time, is_blocker[i])
    }

    proof open_work_keeps_to(question, forecast.stages, Place { stage: stage.index, time })
    is_blocker.push(
      time.is_at_or_before(deadline) and forecast.is_in_time(graph, stage.index, time, deadline)
    )
  }

  spec all = suspects
  found = marked(suspects, is_blocker)
  proof marked_are_blockers(question, held, stages, all, is_blocker, found)
  found
}

fn marked<T: Timestamp>(take suspects: List<Work<T>>, marks: [Bool]) -> List<Work<T>> {
  proved require marks.size == suspects.size
  claim are_marked(old suspects, marks, result)

  var found = List<Work<T>>()
  for index, work in take suspects {
    if marks[index] { found.push(work) }
  }

  found
}

// Whether this lists all the outstanding work that could reach the goal, once, and nothing else.
pub spec fn are_blockers<T: Timestamp>(
  graph: Graph<T>,
  held: Held<T>,
  goal: Place<T>,
  list: [Work<T>],
) -> Bool {
  held.are_held(list) and every stage: Size {
    every time: T {
      every kind: WorkKind {
        is_listed(list, kind, stage, time)
          == (held.at(kind, stage, time) > 0 and could_reach(graph, Place { stage, time }, goal))
      }
    }
  }
}

// Whether the holdup lists just the blockers for its time, if the search's assumptions hold.
pub spec fn explains<T: Timestamp>(
  graph: Graph<T>,
  held: Held<T>,
  frontiers: Frontiers<T>,
  target: Size,
  holdup: Holdup<T>,
) -> Bool {
  goal = Place { stage: target, time: holdup.time }
  not Question { graph, frontiers, goal }.is_fair() or are_blockers(graph, held, goal, holdup.work)
}
