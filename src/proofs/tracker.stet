// Why frontiers that only agree with their neighbors also agree with a search of every path.

part of tracker

// Apart from its neighbors' frontiers, a stage has one reason to expect a time if it holds items
// there, and one if it has a reminder.
spec fn is_settled<T: Timestamp>(graph: Graph<T>, held: Held<T>, frontiers: Frontiers<T>) -> Bool {
  every stage in 0..graph.outgoing.size {
    every time: T {
      frontiers.own_reasons(graph, stage, time) == held.kinds_at(stage, time)
    }
  }
}

spec fn Tracker.covers(self, place: Place<T>) -> Bool {
  has_at_or_before(@frontiers.at(place.stage), place.time)
}

spec fn Tracker.is_in_frontier(self, place: Place<T>) -> Bool {
  @frontiers.at(place.stage).has(place.time)
}

// Some time in the frontier is no later than `from`, and the same connection takes it to a time
// that's no later than `to`.
proof fn covered_after_one_connection<T: Timestamp>(
  tracker: Tracker<T>,
  from: Place<T>,
  to: Place<T>,
) {
  require is_partial_order<T>(), preserves_order(tracker.graph)
  require tracker.covers(from), leads(tracker.graph, from, to)
  claim tracker.covers(to)

  if tracker.frontiers.at(from.stage).first_where(time => time.is_at_or_before(from.time))
        is some(early)
      and tracker.graph.connections_from(from.stage)
          .first_where(c => c.to == to.stage and from.time.advance(c.step) == to.time)
        is some(connection)
      and early.advance(connection.step) is some(arrival) {
    sooner = Place { stage: to.stage, time: arrival }
    prove leads(tracker.graph, Place { stage: from.stage, time: early }, sooner)
    frontier_follows_reasons(tracker.frontiers, tracker.graph, sooner)
  }
}

proof fn covered_along_path<T: Timestamp>(tracker: Tracker<T>, places: [Place<T>]) {
  require is_partial_order<T>(), preserves_order(tracker.graph)
  require is_path(tracker.graph, places), tracker.covers(places[0])
  claim tracker.covers(places[places.size - 1])

  if places.size > 1 {
    covered_along_path(tracker, places[..places.size - 1])
    covered_after_one_connection(tracker, places[places.size - 2], places[places.size - 1])
  }
}

proof fn held_work_is_covered<T: Timestamp>(tracker: Tracker<T>, place: Place<T>) {
  require is_partial_order<T>(), tracker.held.has(place.stage, place.time)
  claim tracker.covers(place)

  frontier_follows_reasons(tracker.frontiers, tracker.graph, place)
}

spec fn Tracker.covers_all(self, held: Held<T>) -> Bool {
  every place: Place<T> {
    if held.has(place.stage, place.time) { @covers(place) }
  }
}

proof fn all_work_is_covered<T: Timestamp>(tracker: Tracker<T>) {
  require is_partial_order<T>()
  claim tracker.covers_all(tracker.held)

  prove every place: Place<T> {
    if tracker.held.has(place.stage, place.time) { tracker.covers(place) }
  } by {
    held_work_is_covered(tracker, place)
  }
}

// If `tracker` covers all the work in `held`, it covers wherever that work could go.
proof fn arrivals_are_covered<T: Timestamp>(
  tracker: Tracker<T>,
  held: Held<T>,
  stage: Size,
  time: T,
) {
  require is_partial_order<T>(), preserves_order(tracker.graph)
  require tracker.covers_all(held)
  claim if could_arrive(tracker.graph, held, stage, time) { tracker.covers(Place { stage, time }) }

  prove every route: Route<T> {
    if brings_work(tracker.graph, held, route.places, stage, time) {
      tracker.covers(Place { stage, time })
    }
  } by {
    covered_along_path(tracker, route.places)
  }
}

// Follows a frontier time's reasons backward. No place comes up twice, since loops advance time, so
// this has to end at work that's held.
proof fn traced_back<T: Timestamp>(
  tracker: Tracker<T>,
  places: [Place<T>],
  unseen: [Place<T>],
  stage: Size,
  time: T,
) {
  require is_partial_order<T>(), loops_advance(tracker.graph)
  require is_path(tracker.graph, places), tracker.is_in_frontier(places[0])
  require places[places.size - 1].stage == stage, places[places.size - 1].time.is_at_or_before(time)
  require every place: Place<T> {
    if tracker.is_in_frontier(place) { places.has(place) or unseen.has(place) }
  }

  decreases unseen.size
  claim could_arrive(tracker.graph, tracker.held, stage, time)

  first = places[0]
  if tracker.held.has(first.stage, first.time) { return }

  frontier_follows_reasons(tracker.frontiers, tracker.graph, first)
  prove any source: Place<T> {
    tracker.is_in_frontier(source) and leads(tracker.graph, source, first)
  }

  prove every source in places { not leads(tracker.graph, source, first) } by {
    paths.no_way_back(tracker.graph, places, source)
  }

  if unseen.find_where(
    source => tracker.is_in_frontier(source) and leads(tracker.graph, source, first)
  ) is some(at) {
    traced_back(tracker, [unseen[at]] + places, unseen.without(at), stage, time)
  }
}

proof fn covered_time_could_arrive<T: Timestamp>(tracker: Tracker<T>, stage: Size, time: T) {
  require is_partial_order<T>(), loops_advance(tracker.graph), tracker.covers(Place { stage, time })
  claim could_arrive(tracker.graph, tracker.held, stage, time)

  if tracker.frontiers.at(stage).first_where(early => early.is_at_or_before(time)) is some(early) {
    all = tracker.frontiers.frontier_places(tracker.graph.outgoing.size)
    traced_back(tracker, [Place { stage, time: early }], all, stage, time)
  }
}

proof fn frontier_is_exact<T: Timestamp>(tracker: Tracker<T>, stage: Size, time: T) {
  claim if meets_assumptions(tracker.graph) {
    tracker.covers(Place { stage, time }) == could_arrive(tracker.graph, tracker.held, stage, time)
  }

  if not meets_assumptions(tracker.graph) { return }
  all_work_is_covered(tracker)
  arrivals_are_covered(tracker, tracker.held, stage, time)
  if tracker.covers(Place { stage, time }) { covered_time_could_arrive(tracker, stage, time) }
}

// Whether this is what comes of a batch that `before` had no cause to refuse.
spec fn Tracker.follows(self, before: Tracker<T>, batch: [Change<T>]) -> Bool {
  identical(before.graph, @graph) and @held.follows(before.held, batch) and every change in batch {
    if change.delta > 0 {
      before.admits(Place { stage: change.stage.index, time: change.time })
    }
  }
}

spec fn Tracker.admits(self, place: Place<T>) -> Bool { admission.admits(@held, @frontiers, place) }

proof fn new_work_was_covered<T: Timestamp>(
  before: Tracker<T>,
  after: Tracker<T>,
  batch: [Change<T>],
) {
  require is_partial_order<T>(), after.follows(before, batch)
  claim before.covers_all(after.held)

  prove every place: Place<T> {
    if after.held.has(place.stage, place.time) { before.covers(place) }
  } by {
    // Work that wasn't held before was created by the batch, which had to find it covered.
    counts.net_change_has_a_cause(batch, place.stage, place.time)
    counts.finishes_have_a_cause(batch, place.stage, place.time)
    if before.held.has(place.stage, place.time) { held_work_is_covered(before, place) }
  }
}

// The old frontiers covered all the work that's now held, and so wherever it could go.
proof fn nothing_reopens<T: Timestamp>(before: Tracker<T>, after: Tracker<T>, batch: [Change<T>]) {
  require after.follows(before, batch)
  claim every stage: Size {
    every time: T {
      if meets_assumptions(before.graph) and after.covers(Place { stage, time }) {
        before.covers(Place { stage, time })
      }
    }
  } by {
    new_work_was_covered(before, after, batch)
    covered_time_could_arrive(after, stage, time)
    arrivals_are_covered(before, after.held, stage, time)
  }
}

// The frontiers are fit for the search for blockers to rely on.
proof fn question_is_fair<T: Timestamp>(tracker: Tracker<T>, goal: Place<T>) {
  spec question = Question { graph: tracker.graph, frontiers: tracker.frontiers, goal }

  claim if is_partial_order<T>() { question.expects(tracker.held) } by {
    prove every stage: Size {
      every time: T {
        if tracker.held.has(stage, time) { tracker.covers(Place { stage, time }) }
      }
    } by {
      held_work_is_covered(tracker, Place { stage, time })
    }
  }

  claim if meets_all_assumptions(tracker.graph) { question.is_fair() } by {
    prove every from: Place<T> {
      every to: Place<T> {
        if tracker.covers(from) and leads(tracker.graph, from, to) { tracker.covers(to) }
      }
    } by {
      covered_after_one_connection(tracker, from, to)
    }
  }
}
