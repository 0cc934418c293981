// Says which suspects could reach one stage in time, for one deadline after another.
//
// A search is the quickest way for one deadline. But items that can't be compared teach a search
// nothing about each other, and then each deadline searches from them all again. So once that has
// cost as much as a forecast of every item would, the other deadlines use one.

import ./agenda { Agenda, add_reasons }
import ./counts { Work }
import ./forecast { Forecast }
import ./frontiers { Frontiers }
import ./graph { Connection, Graph }
import ./held { Held }
import ./paths { Place }
import ./question { Question }
import ./search { Search }
import ./timestamp { Timestamp }
import ./upstream { open_stages_for_any }

// Searches go on until `visits_left` is below 0.
pub type Judge<T: Timestamp> { visits_left: i128, pub readonly forecast: Forecast<T> }

// The first deadline always gets a search, so only the later ones have to be known. With none, this
// costs nothing.
pub fn Judge.new(
  graph: Graph<T>,
  held: Held<T>,
  frontiers: Frontiers<T>,
  target: Size,
  later_deadlines: [T],
) -> Judge<T> {
  proved require target < graph.outgoing.size
  proved require held.has_stages(graph.outgoing.size)
    and frontiers.stage_count() == graph.outgoing.size
  claim never panics
  claim result.will_search()
  claim identical(result.forecast.graph, graph) and result.forecast.target == target
  claim every time in later_deadlines {
    Question { graph, frontiers, goal: Place { stage: target, time } }.stays_in(
      result.forecast.stages.keys()
    )
  }

  stages = open_stages_for_any(graph, frontiers, target, later_deadlines)
  visits_left = i128(stages.size) * held.work_in(stages.keys()).size
  Judge { visits_left, forecast: Forecast.new(graph, stages, target) }
}

// Says for each suspect whether it could arrive in time. `stages` are those that it could go by.
pub fn Judge.decide(
  edit self,
  graph: Graph<T>,
  stages: [Size],
  suspects: [Work<T>],
  deadline: T,
  question: ProofOnly<Question<T>>,
) -> List<Bool> {
  proved require @can_answer(question)
  proved require identical(graph, question.graph) and deadline == question.goal.time
  proved require question.stays_in(stages) and stages.has(question.goal.stage)
  proved require every stage in stages { stage < graph.outgoing.size }
  proved require question.are_suspects(suspects)
  claim never panics except [Connection.arrival, Agenda.next, add_reasons, "deep recursion"]
  claim @forecast.is_like(old @forecast)
  claim question.are_answers(suspects, result)

  if @visits_left < 0 { return @forecast.judge(graph, suspects, deadline, question) }
  var search = Search.new(stages, @forecast.target, deadline, question)
  is_blocker = search.judge(graph, suspects)
  @visits_left -= search.visits
  is_blocker
}

pub spec fn Judge.will_search(self) -> Bool { @visits_left >= 0 }

pub spec fn Judge.can_answer(self, question: Question<T>) -> Bool {
  identical(question.graph, @forecast.graph)
    and question.goal.stage == @forecast.target
    and (@will_search() or question.stays_in(@forecast.stages.keys()))
}
