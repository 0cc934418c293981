// Why the search for blockers may skip what it does.

part of blame

// Whether all that the bounds say is true, and they know that the goal itself is soon enough.
spec fn agrees_with<T: Timestamp>(question: Question<T>, bounds: Map<Size, Bounds<T>>) -> Bool {
  (every stage: Size {
    every time: T {
      if bounds.get(stage) is some(known) {
        not (if question.is_in_time(stage, time) {
          known.too_late.has(time)
        } else {
          known.soon_enough.has(time)
        })
      } else {
        not (question.is_open(stage, time) and question.is_in_time(stage, time))
      }
    }
  })
    and bounds.get(question.goal.stage) is some(at_goal)
    and any known in at_goal.soon_enough { question.goal.time.is_at_or_before(known) }
}

// Whether each place that the walk has found is somewhere short of the goal that work at the origin
// could go.
spec fn is_walk_from<T: Timestamp>(question: Question<T>, origin: Place<T>, walk: Walk<T>) -> Bool {
  walk.has_found(origin.stage, origin.time)
    and are_connected(question.graph, walk.came_from)
    and every stage: Size {
      every time: T {
        if question.is_fair() and walk.has_found(stage, time) {
          question.is_open(stage, time)
            and not Place { stage, time }.meets(question.goal)
            and (question.is_in_time(origin.stage, origin.time)
              or not question.is_in_time(stage, time))
        }
      }
    }
}

// Whether the search has bounds for each stage that the walk has been to.
spec fn Search.contains(self, walk: Walk<T>) -> Bool {
  (every _, source in walk.came_from { @bounds.has(source.0) }) and every stage: Size {
    every time: T {
      if walk.has_found(stage, time) { @bounds.has(stage) }
    }
  }
}

spec fn has_same_stages<T: Timestamp>(a: Map<Size, Bounds<T>>, b: Map<Size, Bounds<T>>) -> Bool {
  every stage: Size { a.has(stage) == b.has(stage) }
}

spec fn are_connected<T: Timestamp>(graph: Graph<T>, came_from: Map<(Size, T), (Size, T)>) -> Bool {
  every to, from in came_from {
    leads(graph, Place { stage: from.0, time: from.1 }, Place { stage: to.0, time: to.1 })
  }
}

// Whether the walk has found each place that's of any use, where these connections take `time`.
spec fn has_followed<T: Timestamp>(
  question: Question<T>,
  walk: Walk<T>,
  time: T,
  connections: [Connection<T>],
) -> Bool {
  every connection in connections {
    if question.is_fair()
        and time.advance(connection.step) is some(arrival)
        and question.is_in_time(connection.to, arrival) {
      walk.has_found(connection.to, arrival)
    }
  }
}

// Open work only gets to open places, so its ways to the goal are within the stages.
proof fn open_work_keeps_to<T: Timestamp>(
  question: Question<T>,
  stages: Set<Size>,
  origin: Place<T>,
) {
  require question.stays_in(stages.keys())
  claim if question.is_fair() and question.is_open(origin.stage, origin.time) {
    keeps_to(question.graph, stages, origin, question.goal)
      and (origin.time.is_at_or_before(question.goal.time)
        or not question.is_in_time(origin.stage, origin.time))
  } by {
    paths.later_than_goal_is_too_late(question.graph, question.goal)
    prove every place: Place<T> {
      if could_reach(question.graph, origin, place) { question.is_open(place.stage, place.time) }
    } by {
      in_time_means_open(Question { ..question, goal: place })
    }
  }
}

// The walk followed the same connection from an earlier time, and found a place no later than `to`.
proof fn passed_after_one_connection<T: Timestamp>(
  question: Question<T>,
  walk: Walk<T>,
  early: T,
  from: Place<T>,
  to: Place<T>,
) {
  require question.is_fair(), early.is_at_or_before(from.time), leads(question.graph, from, to)
  require could_reach(question.graph, to, question.goal)
  require has_followed(question, walk, early, question.graph.connections_from(from.stage))
  require every t: T {
    if walk.has_found(to.stage, t) { walk.has_passed(to.stage, t) }
  }

  claim walk.has_passed(to.stage, to.time)

  if question.graph.connections_from(from.stage)
        .first_where(c => c.to == to.stage and from.time.advance(c.step) == to.time)
      is some(connection) {
    if early.advance(connection.step) is some(arrival) {
      sooner = Place { stage: to.stage, time: arrival }
      prove sooner.meets(to)
      prove could_reach(question.graph, sooner, question.goal) by {
        paths.earlier_reaches_too(question.graph, question.goal)
      }
    }
  }
}

// A walk that runs out of places has shown that none of them is soon enough, and nor is any later.
proof fn walk_is_dead_end<T: Timestamp>(question: Question<T>, origin: Place<T>, walk: Walk<T>) {
  require is_walk_from(question, origin, walk)
  require every s: Size {
    every t: T {
      if walk.has_visited(s, t) {
        walk.has_found(s, t) and has_followed(question, walk, t, question.graph.connections_from(s))
      }
    }
  }

  require every s: Size {
    every t: T {
      if is_partial_order<T>() and walk.has_found(s, t) { walk.has_passed(s, t) }
    }
  }

  claim every s: Size {
    every t: T {
      if question.is_fair() and walk.has_found(s, t) { not question.is_in_time(s, t) }
    }
  }

  if not question.is_fair() { return }
  prove every from: Place<T> {
    every to: Place<T> {
      if walk.has_passed(from.stage, from.time)
          and leads(question.graph, from, to)
          and could_reach(question.graph, to, question.goal) {
        walk.has_passed(to.stage, to.time)
      }
    }
  } by {
    if walk.times_at(from.stage).first_where(time => time.is_at_or_before(from.time))
        is some(early) {
      prove walk.has_visited(from.stage, early)
      passed_after_one_connection(question, walk, early, from, to)
    }
  }

  paths.dead_end_never_reaches(
    question.graph,
    question.goal,
    place => walk.has_passed(place.stage, place.time),
  )
}

// Whether `found` has just the suspects that are marked, and repeats none unless they do.
spec fn are_marked<T: Timestamp>(suspects: [Work<T>], marks: [Bool], found: [Work<T>]) -> Bool {
  suspects.size <= marks.size
    and (every work in found {
      any i in 0..suspects.size { marks[i] and identical(work, suspects[i]) }
    })
    and (every i, work in suspects {
      not marks[i] or is_listed(found, work.kind, work.stage.index, work.time)
    })
    and (has_no_repeats(found) or not has_no_repeats(suspects))
}

proof fn marked_are_blockers<T: Timestamp>(
  question: Question<T>,
  held: Held<T>,
  stages: [Size],
  suspects: [Work<T>],
  marks: [Bool],
  found: [Work<T>],
) {
  require if question.is_fair() { question.expects(held) and question.stays_in(stages) }
  require held.are_held(suspects), are_marked(suspects, marks, found)
  require every stage in stages { held.is_all_listed(suspects, stage) }

  require every i, work in suspects { question.is_answer(work.stage.index, work.time, marks[i]) }
  claim if question.is_fair() { are_blockers(question.graph, held, question.goal, found) }

  if not question.is_fair() { return }
  prove every stage: Size {
    every time: T {
      every kind: WorkKind {
        if held.at(kind, stage, time) > 0 and question.is_in_time(stage, time) {
          is_listed(found, kind, stage, time)
        }
      }
    }
  } by {
    prove is_listed(suspects, kind, stage, time)
  }
}

pub proof fn blockers_explain_arrivals<T: Timestamp>(
  graph: Graph<T>,
  held: Held<T>,
  goal: Place<T>,
  list: [Work<T>],
) {
  require are_blockers(graph, held, goal, list)
  claim list.is_empty() == not could_arrive(graph, held, goal.stage, goal.time)
}
