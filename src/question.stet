// The words that the claims about blame share. Nothing here is compiled.

import ./counts { Work }
import ./frontiers { Frontiers }
import ./graph { Graph }
import ./held { Held }
import ./paths { Place, could_reach, leads, never_turns_back, preserves_order }
import ./time_map { has_at_or_before }
import ./timestamp { Timestamp, is_partial_order }

// Which work could reach the goal? A place is open if its stage hasn't finished with its time.
pub spec data Question<T: Timestamp> { graph: Graph<T>, frontiers: Frontiers<T>, goal: Place<T> }

pub spec fn Question.is_in_time(self, stage: Size, time: T) -> Bool {
  could_reach(@graph, Place { stage, time }, @goal)
}

pub spec fn Question.is_open(self, stage: Size, time: T) -> Bool {
  has_at_or_before(@frontiers.at(stage), time)
}

pub spec fn Question.are_open(self, places: [(Size, T)]) -> Bool {
  every place in places {
    place.0 < @graph.outgoing.size and (not @is_fair() or @is_open(place.0, place.1))
  }
}

// What the search relies on: the spec's assumptions, and that open places only lead to open ones.
pub spec fn Question.is_fair(self) -> Bool {
  is_partial_order<T>()
    and preserves_order(@graph)
    and never_turns_back(@graph)
    and every from: Place<T> {
      every to: Place<T> {
        if @is_open(from.stage, from.time) and leads(@graph, from, to) {
          @is_open(to.stage, to.time)
        }
      }
    }
}

pub spec fn Question.expects(self, held: Held<T>) -> Bool {
  every stage: Size {
    every time: T {
      if held.has(stage, time) { @is_open(stage, time) }
    }
  }
}

pub spec fn Question.is_answer(self, stage: Size, time: T, answer: Bool) -> Bool {
  not @is_fair() or answer == @is_in_time(stage, time)
}

pub spec fn Question.are_suspects(self, list: [Work<T>]) -> Bool {
  every work in list {
    work.stage.index < @graph.outgoing.size
      and (not @is_fair() or @is_open(work.stage.index, work.time))
  }
}

pub spec fn Question.are_answers(self, suspects: [Work<T>], answers: [Bool]) -> Bool {
  answers.size == suspects.size
    and every i, work in suspects { @is_answer(work.stage.index, work.time, answers[i]) }
}

// Whether these stages have all the open places that could reach the goal, if the question is fair.
pub spec fn Question.stays_in(self, stages: [Size]) -> Bool {
  not @is_fair() or every stage: Size {
    every time: T {
      if @is_open(stage, time) and @is_in_time(stage, time) { stages.has(stage) }
    }
  }
}

// If an open place could reach the goal, the goal is open too.
pub proof fn in_time_means_open<T: Timestamp>(question: Question<T>) {
  claim if question.is_fair() and not question.is_open(question.goal.stage, question.goal.time) {
    question.stays_in([])
  } by {
    paths.dead_end_never_reaches(
      question.graph,
      question.goal,
      place => question.is_open(place.stage, place.time),
    )
  }
}

pub proof fn open_work_stays_open<T: Timestamp>(question: Question<T>, origin: Place<T>) {
  claim every place: Place<T> {
    if question.is_fair()
        and question.is_open(origin.stage, origin.time)
        and could_reach(question.graph, origin, place) {
      question.is_open(place.stage, place.time)
    }
  } by {
    in_time_means_open(Question { ..question, goal: place })
  }
}
