// Why the search for blockers may skip what it does.

part of blame

// Which work could reach the goal? A place is open if its stage hasn't finished with its time.
pub spec data Question<T: Timestamp> { graph: Graph<T>, frontiers: Frontiers<T>, goal: Place<T> }

spec fn Question.is_in_time(self, stage: Size, time: T) -> Bool {
  could_reach(@graph, Place { stage, time }, @goal)
}

spec fn Question.is_open(self, stage: Size, time: T) -> Bool {
  has_at_or_before(@frontiers.at(stage), time)
}

spec fn Question.are_open(self, places: [(Size, T)]) -> Bool {
  every place in places {
    place.0 < @graph.outgoing.size and (not @is_fair() or @is_open(place.0, place.1))
  }
}

// What the search relies on: the spec's assumptions, and that open places only lead to open ones.
pub spec fn Question.is_fair(self) -> Bool {
  is_partial_order<T>()
    and preserves_order(@graph)
    and never_turns_back(@graph)
    and every from: Place<T> {
      every to: Place<T> {
        if @is_open(from.stage, from.time) and leads(@graph, from, to) {
          @is_open(to.stage, to.time)
        }
      }
    }
}

pub spec fn Question.expects(self, held: Held<T>) -> Bool {
  every stage: Size {
    every time: T {
      if held.has(stage, time) { @is_open(stage, time) }
    }
  }
}

spec fn Question.is_answer(self, stage: Size, time: T, answer: Bool) -> Bool {
  not @is_fair() or answer == @is_in_time(stage, time)
}

// Whether these stages have all the open places that could reach the goal.
spec fn Question.stays_in(self, stages: [Size]) -> Bool {
  every stage: Size {
    every time: T {
      if @is_open(stage, time) and @is_in_time(stage, time) { stages.has(stage) }
    }
  }
}

// The same for a set, if the question is fair.
spec fn Question.is_within(self, stages: Set<Size>) -> Bool {
  not @is_fair() or every stage: Size {
    every time: T {
      if @is_open(stage, time) and @is_in_time(stage, time) { stages.has(stage) }
    }
  }
}

// Whether all that the bounds say is true, and they know that the goal itself is soon enough.
spec fn Question.agrees_with(self, bounds: Map<Size, Bounds<T>>) -> Bool {
  (every stage: Size {
    every time: T {
      if bounds.get(stage) is some(known) {
        not (if @is_in_time(stage, time) {
          known.too_late.has(time)
        } else {
          known.soon_enough.has(time)
        })
      } else {
        not (@is_open(stage, time) and @is_in_time(stage, time))
      }
    }
  })
    and bounds.get(@goal.stage) is some(at_goal)
    and any known in at_goal.soon_enough { @goal.time.is_at_or_before(known) }
}

// Whether each place that the walk has found is somewhere short of the goal that work at the origin
// could go.
spec fn Question.is_walk_from(self, origin: Place<T>, walk: Walk<T>) -> Bool {
  walk.has_found(origin.stage, origin.time)
    and are_connected(@graph, walk.came_from)
    and every stage: Size {
      every time: T {
        if @is_fair() and walk.has_found(stage, time) {
          @is_open(stage, time)
            and not Place { stage, time }.meets(@goal)
            and (@is_in_time(origin.stage, origin.time) or not @is_in_time(stage, time))
        }
      }
    }
}

// Whether the search has bounds for each stage that the walk has been to.
spec fn Search.contains(self, walk: Walk<T>) -> Bool {
  (every _, source in walk.came_from { @bounds.has(source.0) }) and every stage: Size {
    every time: T {
      if walk.has_found(stage, time) { @bounds.has(stage) }
    }
  }
}

spec fn has_same_stages<T: Timestamp>(a: Map<Size, Bounds<T>>, b: Map<Size, Bounds<T>>) -> Bool {
  every stage: Size { a.has(stage) == b.has(stage) }
}

spec fn are_connected<T: Timestamp>(graph: Graph<T>, came_from: Map<(Size, T), (Size, T)>) -> Bool {
  every to, from in came_from {
    leads(graph, Place { stage: from.0, time: from.1 }, Place { stage: to.0, time: to.1 })
  }
}

// Whether the walk has found each place that's of any use, where these connections take `time`.
spec fn Question.has_followed(self, walk: Walk<T>, time: T, connections: [Connection<T>]) -> Bool {
  every connection in connections {
    if @is_fair()
        and time.advance(connection.step) is some(arrival)
        and @is_in_time(connection.to, arrival) {
      walk.has_found(connection.to, arrival)
    }
  }
}

spec fn has_open_sources<T: Timestamp>(
  graph: Graph<T>,
  frontiers: Frontiers<T>,
  deadline: T,
  stages: [Size],
  stage: Size,
) -> Bool {
  stage < graph.sources.size and every source in graph.sources[stage] {
    stages.has(source) or not has_at_or_before(frontiers.at(source), deadline)
  }
}

// If an open place could reach the goal, the goal is open too.
proof fn in_time_means_open<T: Timestamp>(question: Question<T>) {
  claim if question.is_fair() and not question.is_open(question.goal.stage, question.goal.time) {
    question.stays_in([])
  } by {
    paths.dead_end_never_reaches(
      question.graph,
      question.goal,
      place => question.is_open(place.stage, place.time),
    )
  }
}

// Open work only gets to open places, so its ways to the goal are within the stages.
proof fn open_work_keeps_to<T: Timestamp>(
  question: Question<T>,
  stages: Set<Size>,
  origin: Place<T>,
) {
  require question.is_within(stages)
  claim if question.is_fair() and question.is_open(origin.stage, origin.time) {
    keeps_to(question.graph, stages, origin, question.goal)
      and (origin.time.is_at_or_before(question.goal.time)
        or not question.is_in_time(origin.stage, origin.time))
  } by {
    paths.later_than_goal_is_too_late(question.graph, question.goal)
    prove every place: Place<T> {
      if could_reach(question.graph, origin, place) { question.is_open(place.stage, place.time) }
    } by {
      in_time_means_open(Question { ..question, goal: place })
    }
  }
}

// Open work outside the stages could only get into them from a stage that's open at the deadline.
proof fn search_stays_in<T: Timestamp>(question: Question<T>, stages: [Size]) {
  require stages.has(question.goal.stage)
  require every stage in stages {
    has_open_sources(question.graph, question.frontiers, question.goal.time, stages, stage)
  }

  claim if question.is_fair() { question.stays_in(stages) } by {
    paths.later_than_goal_is_too_late(question.graph, question.goal)
    prove every from: Place<T> {
      every to: Place<T> {
        if question.is_open(from.stage, from.time)
            and leads(question.graph, from, to)
            and could_reach(question.graph, to, question.goal)
            and stages.has(to.stage) {
          stages.has(from.stage)
        }
      }
    } by {
      // Time only rises, so a stage that's open at `from` is open at the deadline.
      prove from.time.is_at_or_before(question.goal.time)
      prove connects(question.graph.outgoing, from.stage, to.stage)
      prove question.graph.sources[to.stage].has(from.stage)
    }

    paths.dead_end_never_reaches(
      question.graph,
      question.goal,
      place => question.is_open(place.stage, place.time) and not stages.has(place.stage),
    )
  }
}

// The walk followed the same connection from an earlier time, and found a place no later than `to`.
proof fn passed_after_one_connection<T: Timestamp>(
  question: Question<T>,
  walk: Walk<T>,
  early: T,
  from: Place<T>,
  to: Place<T>,
) {
  require question.is_fair(), early.is_at_or_before(from.time), leads(question.graph, from, to)
  require could_reach(question.graph, to, question.goal)
  require question.has_followed(walk, early, question.graph.connections_from(from.stage))
  require every t: T {
    if walk.has_found(to.stage, t) { walk.has_passed(to.stage, t) }
  }

  claim walk.has_passed(to.stage, to.time)

  if question.graph.connections_from(from.stage)
        .first_where(c => c.to == to.stage and from.time.advance(c.step) == to.time)
      is some(connection) {
    if early.advance(connection.step) is some(arrival) {
      sooner = Place { stage: to.stage, time: arrival }
      prove sooner.meets(to)
      prove could_reach(question.graph, sooner, question.goal) by {
        paths.earlier_reaches_too(question.graph, question.goal)
      }
    }
  }
}

// A walk that runs out of places has shown that none of them is soon enough, and nor is any later.
proof fn walk_is_dead_end<T: Timestamp>(question: Question<T>, origin: Place<T>, walk: Walk<T>) {
  require question.is_walk_from(origin, walk)
  require every s: Size {
    every t: T {
      if walk.has_visited(s, t) {
        walk.has_found(s, t) and question.has_followed(walk, t, question.graph.connections_from(s))
      }
    }
  }

  require every s: Size {
    every t: T {
      if is_partial_order<T>() and walk.has_found(s, t) { walk.has_passed(s, t) }
    }
  }

  claim every s: Size {
    every t: T {
      if question.is_fair() and walk.has_found(s, t) { not question.is_in_time(s, t) }
    }
  }

  if not question.is_fair() { return }
  prove every from: Place<T> {
    every to: Place<T> {
      if walk.has_passed(from.stage, from.time)
          and leads(question.graph, from, to)
          and could_reach(question.graph, to, question.goal) {
        walk.has_passed(to.stage, to.time)
      }
    }
  } by {
    if walk.times_at(from.stage).first_where(time => time.is_at_or_before(from.time))
        is some(early) {
      prove walk.has_visited(from.stage, early)
      passed_after_one_connection(question, walk, early, from, to)
    }
  }

  paths.dead_end_never_reaches(
    question.graph,
    question.goal,
    place => walk.has_passed(place.stage, place.time),
  )
}

// Whether `found` has just the suspects that are marked, and repeats none unless they do.
spec fn are_marked<T: Timestamp>(suspects: [Work<T>], marks: [Bool], found: [Work<T>]) -> Bool {
  suspects.size <= marks.size
    and (every work in found {
      any i in 0..suspects.size { marks[i] and identical(work, suspects[i]) }
    })
    and (every i, work in suspects {
      not marks[i] or is_listed(found, work.kind, work.stage.index, work.time)
    })
    and (has_no_repeats(found) or not has_no_repeats(suspects))
}

proof fn marked_are_blockers<T: Timestamp>(
  question: Question<T>,
  held: Held<T>,
  stages: [Size],
  suspects: [Work<T>],
  marks: [Bool],
  found: [Work<T>],
) {
  require if question.is_fair() { question.expects(held) and question.stays_in(stages) }
  require held.are_held(suspects), are_marked(suspects, marks, found)
  require every stage in stages { held.is_all_listed(suspects, stage) }

  require every i, work in suspects { question.is_answer(work.stage.index, work.time, marks[i]) }
  claim if question.is_fair() { are_blockers(question.graph, held, question.goal, found) }

  if not question.is_fair() { return }
  prove every stage: Size {
    every time: T {
      every kind: WorkKind {
        if held.at(kind, stage, time) > 0 and question.is_in_time(stage, time) {
          is_listed(found, kind, stage, time)
        }
      }
    }
  } by {
    prove is_listed(suspects, kind, stage, time)
  }
}

pub proof fn blockers_explain_arrivals<T: Timestamp>(
  graph: Graph<T>,
  held: Held<T>,
  goal: Place<T>,
  list: [Work<T>],
) {
  require are_blockers(graph, held, goal, list)
  claim list.is_empty() == not could_arrive(graph, held, goal.stage, goal.time)
}
