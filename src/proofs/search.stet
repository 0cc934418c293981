// Why the search for blockers may skip what it does.

part of search

// Whether all that the bounds say is true, and they know that the goal itself is soon enough.
spec fn agrees_with<T: Timestamp>(question: Question<T>, bounds: Map<Size, Bounds<T>>) -> Bool {
  (every stage: Size {
    every time: T {
      if bounds.get(stage) is some(known) {
        not (if question.is_in_time(stage, time) {
          known.too_late.has(time)
        } else {
          known.soon_enough.has(time)
        })
      } else {
        not (question.is_open(stage, time) and question.is_in_time(stage, time))
      }
    }
  })
    and bounds.get(question.goal.stage) is some(at_goal)
    and any known in at_goal.soon_enough { question.goal.time.is_at_or_before(known) }
}

spec fn has_same_stages<T: Timestamp>(a: Map<Size, Bounds<T>>, b: Map<Size, Bounds<T>>) -> Bool {
  every stage: Size { a.has(stage) == b.has(stage) }
}

spec fn has_open_visits<T: Timestamp>(question: Question<T>, walk: Walk<T>) -> Bool {
  every stage: Size {
    every time: T {
      if question.is_fair() and walk.has_visited(stage, time) { question.is_open(stage, time) }
    }
  }
}

proof fn visits_are_open<T: Timestamp>(question: Question<T>, origin: Place<T>, walk: Walk<T>) {
  require question.is_open(origin.stage, origin.time) or not question.is_fair()
  require every stage: Size {
    every time: T {
      if walk.has_visited(stage, time) {
        is_ahead_of(question.graph, origin, Place { stage, time })
      }
    }
  }

  claim has_open_visits(question, walk)

  open_work_stays_open(question, origin)
  prove every stage: Size {
    every time: T {
      if question.is_fair() and walk.has_visited(stage, time) { question.is_open(stage, time) }
    }
  } by {
    paths.reaches_by_staying(question.graph, Place { stage, time }, Place { stage, time })
  }
}
