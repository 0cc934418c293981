// Finds the stages that work could pass through, on its way to a target by a deadline.

import ./frontiers { Frontiers }
import ./graph { Graph, connects }
import ./paths { Place, could_reach, leads }
import ./question { Question }
import ./time_map { has_at_or_before }
import ./timestamp { Timestamp }

// Returns the target and the stages that lead to it, nearest first. Work can't get through a stage
// that has finished with the deadline, so the search stops at those.
pub fn open_stages_before<T: Timestamp>(
  graph: Graph<T>,
  frontiers: Frontiers<T>,
  target: Size,
  deadline: T,
) -> List<Size> {
  spec question = Question { graph, frontiers, goal: Place { stage: target, time: deadline } }

  proved require target < graph.outgoing.size and frontiers.stage_count() == graph.outgoing.size
  claim never panics
  claim result.has(target) and result.all_distinct(stage => stage)
  claim every stage in result { has_open_sources(graph, frontiers, deadline, result, stage) }
  claim question.stays_in(result) by { work_stays_in(question, result) }

  var stages: List<Size> = [target], seen = Set.of([target]), done = 0
  while done < stages.size {
    invariant 0 <= done <= stages.size
      and stages.has(target)
      and stages.all_distinct(stage => stage)
    invariant every stage in stages { seen.has(stage) and stage < graph.outgoing.size }
    invariant every stage in seen {
      stages.has(stage) or not has_at_or_before(frontiers.at(stage), deadline)
    }

    invariant every i in 0..done {
      stages[i] < graph.sources.size
        and every source in graph.sources[stages[i]] { seen.has(source) }
    }

    spec before = stages
    spec seen_before = seen
    for at, source in graph.sources[stages[done]] {
      invariant before.is_prefix_of(stages) and stages.all_distinct(stage => stage)
      invariant every stage in stages { seen.has(stage) and stage < graph.outgoing.size }
      invariant every stage in seen {
        stages.has(stage) or not has_at_or_before(frontiers.at(stage), deadline)
      }

      invariant every stage in seen_before { seen.has(stage) }
      invariant every other in graph.sources[before[done]][..at] { seen.has(other) }

      prove connects(graph.outgoing, source, before[done])
      if seen.add(source) and frontiers.covers(source, deadline) { stages.push(source) }
    }

    done += 1
  }

  stages
}

// Returns the stages that `open_stages_before` would for any of these deadlines.
pub fn open_stages_for_any<T: Timestamp>(
  graph: Graph<T>,
  frontiers: Frontiers<T>,
  target: Size,
  deadlines: [T],
) -> Set<Size> {
  proved require target < graph.outgoing.size and frontiers.stage_count() == graph.outgoing.size
  claim never panics
  claim every stage in result { stage < graph.outgoing.size }
  claim every time in deadlines {
    Question { graph, frontiers, goal: Place { stage: target, time } }.stays_in(result.keys())
  }

  var all = Set<Size>()
  for done, deadline in deadlines {
    invariant every stage in all { stage < graph.outgoing.size }
    invariant every time in deadlines[..done] {
      Question { graph, frontiers, goal: Place { stage: target, time } }.stays_in(all.keys())
    }

    spec before = all.keys()
    stages = open_stages_before(graph, frontiers, target, deadline)
    all.extend(stages)
    prove every stage: Size {
      all.keys().has(stage) == (before.has(stage) or stages.has(stage))
    }
  }

  all
}

spec fn has_open_sources<T: Timestamp>(
  graph: Graph<T>,
  frontiers: Frontiers<T>,
  deadline: T,
  stages: [Size],
  stage: Size,
) -> Bool {
  stage < graph.sources.size and every source in graph.sources[stage] {
    stages.has(source) or not has_at_or_before(frontiers.at(source), deadline)
  }
}

// Open work outside the stages could only get into them from a stage that's open at the deadline.
proof fn work_stays_in<T: Timestamp>(question: Question<T>, stages: [Size]) {
  require stages.has(question.goal.stage)
  require every stage in stages {
    has_open_sources(question.graph, question.frontiers, question.goal.time, stages, stage)
  }

  claim if question.is_fair() { question.stays_in(stages) } by {
    paths.later_than_goal_is_too_late(question.graph, question.goal)
    prove every from: Place<T> {
      every to: Place<T> {
        if question.is_open(from.stage, from.time)
            and leads(question.graph, from, to)
            and could_reach(question.graph, to, question.goal)
            and stages.has(to.stage) {
          stages.has(from.stage)
        }
      }
    } by {
      // Time only rises, so a stage that's open at `from` is open at the deadline.
      prove from.time.is_at_or_before(question.goal.time)
      prove connects(question.graph.outgoing, from.stage, to.stage)
      prove question.graph.sources[to.stage].has(from.stage)
    }

    paths.dead_end_never_reaches(
      question.graph,
      question.goal,
      place => question.is_open(place.stage, place.time) and not stages.has(place.stage),
    )
  }
}
