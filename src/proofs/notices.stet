// Why a batch finds all the reminders and watches that it makes due, though it looks at few.

part of tracker

// The lemmas are about whole trackers. This makes one partway through a batch, when the frontiers
// are up to date and the reminders and watches aren't.
spec fn without_notices<T: Timestamp>(
  graph: Graph<T>,
  held: Held<T>,
  frontiers: Frontiers<T>,
) -> Tracker<T> {
  require held.has_stages(graph.outgoing.size), frontiers.stage_count() == graph.outgoing.size
  require if is_partial_order<T>() { is_settled(graph, held, frontiers) }

  Tracker { graph, held, frontiers, reminders: Reminders.new(), watches: Watches.new() }
}

// Anywhere else, a place has the same work as before, and is fed by the same frontier times.
proof fn far_from_changes<T: Timestamp>(
  before: Tracker<T>,
  after: Tracker<T>,
  batch: [Change<T>],
  changed: [(Size, T)],
  place: Place<T>,
) {
  require is_partial_order<T>(),
    after.follows(before, batch),
    after.frontiers.differs_at(before.frontiers, changed)
  require not is_named(batch, place), not is_near(before.graph, changed, place)
  require stands_alone(after.held, after.frontiers, place)
  claim stands_alone(before.held, before.frontiers, place)

  counts.net_change_has_a_cause(batch, place.stage, place.time)
  counts.finishes_have_a_cause(batch, place.stage, place.time)
  alone_means_source(before, place)
  alone_means_source(after, place)
  prove every from: Place<T> {
    if from == place or leads(before.graph, from, place) {
      before.is_in_frontier(from) == after.is_in_frontier(from)
    }
  } by {
    prove not changed.has((from.stage, from.time))
  }
}

proof fn due_reminders_are_near<T: Timestamp>(
  before: Tracker<T>,
  after: Tracker<T>,
  batch: [Change<T>],
  changed: [(Size, T)],
) {
  require after.follows(before, batch), after.frontiers.differs_at(before.frontiers, changed)
  claim every place: Place<T> {
    if meets_all_assumptions(before.graph)
        and stands_alone(after.held, after.frontiers, place)
        and not is_named(batch, place)
        and not is_near(before.graph, changed, place) {
      stands_alone(before.held, before.frontiers, place)
    }
  } by {
    far_from_changes(before, after, batch, changed, place)
  }

  claim every place: Place<T> {
    if meets_all_assumptions(before.graph)
        and stands_alone(before.held, before.frontiers, place)
        and after.held.reminders.at(place.stage, place.time) > 0 {
      stands_alone(after.held, after.frontiers, place)
    }
  } by {
    due_stays_due(before, after, batch, place)
  }
}

// The time that held a watch back has left the frontier.
proof fn due_watches_are_behind<T: Timestamp>(
  before: Tracker<T>,
  after: Tracker<T>,
  changed: [(Size, T)],
) {
  require after.frontiers.differs_at(before.frontiers, changed)
  claim if meets_all_assumptions(before.graph) {
    before.watches.is_accounted_for(after.frontiers, changed)
  }

  // Without this step, the proof needs the longer search.
  prove every place: Place<T> {
    if is_partial_order<T>() and before.covers(place) and not after.covers(place) {
      any from in changed { from.0 == place.stage and from.1.is_at_or_before(place.time) }
    }
  } by {
    if before.frontiers.at(place.stage).first_where(time => time.is_at_or_before(place.time))
        is some(left) {
      prove changed.has((place.stage, left))
    }
  }
}
