// Finds the work that could reach a stage at or before a deadline.
//
// The suspects are all the work in the stages upstream (upstream.stet), and a Judge says which of
// them could arrive in time. It does that by a search (search.stet and detours.stet), or else by a
// forecast (forecast.stet). Both of those follow work by a walk (walk.stet).

part proofs/blame

import ./agenda { Agenda, add_reasons }
import ./counts { Work, WorkKind, has_no_repeats, is_listed }
import ./frontiers { Frontiers }
import ./graph { Connection, Graph }
import ./held { Held }
import ./judge { Judge }
import ./paths { Place, could_arrive, could_reach }
import ./question { Question, in_time_means_open }
import ./timestamp { Timestamp }
import ./upstream { open_stages_before }

// One of the times in a stage's frontier, and the work that could arrive there at that time.
pub data Holdup<T: Timestamp> { time: T, work: List<Work<T>> }

pub fn blockers<T: Timestamp>(
  graph: Graph<T>,
  held: Held<T>,
  frontiers: Frontiers<T>,
  target: Size,
  deadline: T,
) -> List<Work<T>> {
  spec goal = Place { stage: target, time: deadline }
  spec question = Question { graph, frontiers, goal }

  proved require if question.is_fair() { question.expects(held) }
  proved require target < graph.outgoing.size
  proved require held.has_stages(graph.outgoing.size)
    and frontiers.stage_count() == graph.outgoing.size
  claim never panics except [Connection.arrival, Agenda.next, add_reasons, "deep recursion"]
  claim if question.is_fair() { are_blockers(graph, held, goal, result) }

  proof in_time_means_open(question)
  if not frontiers.covers(target, deadline) { return [] }
  var judge = Judge.new(graph, held, frontiers, target, later_deadlines: [])
  find_blockers(graph, held, frontiers, target, deadline, edit judge)
}

// Returns each time in the target's frontier, with its blockers.
pub fn holdups<T: Timestamp>(
  graph: Graph<T>,
  held: Held<T>,
  frontiers: Frontiers<T>,
  target: Size,
) -> List<Holdup<T>> {
  proved require every goal: Place<T> {
    question = Question { graph, frontiers, goal }
    if question.is_fair() { question.expects(held) }
  }

  proved require target < graph.outgoing.size
  proved require held.has_stages(graph.outgoing.size)
    and frontiers.stage_count() == graph.outgoing.size
  claim never panics except [Connection.arrival, Agenda.next, add_reasons, "deep recursion"]
  claim result.map(holdup => holdup.time) == frontiers.at(target)
  claim every holdup in result { explains(graph, held, frontiers, target, holdup) }

  deadlines = frontiers.earliest(target)
  var judge = Judge.new(graph, held, frontiers, target, deadlines[min(1, deadlines.size)..])
  var found = List<Holdup<T>>()
  for time in deadlines {
    work = find_blockers(graph, held, frontiers, target, time, edit judge)
    found.push(Holdup { time, work })
  }

  found
}

fn find_blockers<T: Timestamp>(
  graph: Graph<T>,
  held: Held<T>,
  frontiers: Frontiers<T>,
  target: Size,
  deadline: T,
  edit judge: Judge<T>,
) -> List<Work<T>> {
  spec goal = Place { stage: target, time: deadline }
  spec question = Question { graph, frontiers, goal }

  proved require judge.can_answer(question)
  proved require if question.is_fair() { question.expects(held) }
  proved require target < graph.outgoing.size
  proved require held.has_stages(graph.outgoing.size)
    and frontiers.stage_count() == graph.outgoing.size
  claim never panics except [Connection.arrival, Agenda.next, add_reasons, "deep recursion"]
  claim judge.forecast.is_like(old judge.forecast)
  claim if question.is_fair() { are_blockers(graph, held, goal, result) }

  stages = open_stages_before(graph, frontiers, target, deadline)
  suspects = held.work_in(stages)
  is_blocker = judge.decide(graph, stages, suspects, deadline, proof_only(question))

  spec all = suspects
  found = marked(suspects, is_blocker)
  proof marked_are_blockers(question, held, stages, all, is_blocker, found)
  found
}

fn marked<T: Timestamp>(take suspects: List<Work<T>>, marks: [Bool]) -> List<Work<T>> {
  proved require marks.size == suspects.size
  claim are_marked(old suspects, marks, result)

  var found = List<Work<T>>()
  for index, work in take suspects {
    if marks[index] { found.push(work) }
  }

  found
}

// Whether this lists all the outstanding work that could reach the goal, once, and nothing else.
pub spec fn are_blockers<T: Timestamp>(
  graph: Graph<T>,
  held: Held<T>,
  goal: Place<T>,
  list: [Work<T>],
) -> Bool {
  held.are_held(list) and every stage: Size {
    every time: T {
      every kind: WorkKind {
        is_listed(list, kind, stage, time)
          == (held.at(kind, stage, time) > 0 and could_reach(graph, Place { stage, time }, goal))
      }
    }
  }
}

// Whether the holdup lists just the blockers for its time, if the search's assumptions hold.
pub spec fn explains<T: Timestamp>(
  graph: Graph<T>,
  held: Held<T>,
  frontiers: Frontiers<T>,
  target: Size,
  holdup: Holdup<T>,
) -> Bool {
  goal = Place { stage: target, time: holdup.time }
  not Question { graph, frontiers, goal }.is_fair() or are_blockers(graph, held, goal, holdup.work)
}
