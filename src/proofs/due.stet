// Why a reminder is due just when it's the sole reason for a time in a frontier, and then stays so.

part of tracker

// Whether a place is in its frontier only because of the work that's there.
spec fn Tracker.is_source(self, place: Place<T>) -> Bool {
  @is_in_frontier(place) and not @frontiers.feeds(@graph, place)
}

proof fn alone_means_source<T: Timestamp>(tracker: Tracker<T>, place: Place<T>) {
  require is_partial_order<T>(), tracker.held.reminders.at(place.stage, place.time) > 0
  claim stands_alone(tracker.held, tracker.frontiers, place)
    == (tracker.is_source(place) and tracker.held.items.at(place.stage, place.time) == 0)

  sole_reason_is_own(tracker.frontiers, tracker.graph, place)
}

proof fn nothing_leads_to_source<T: Timestamp>(
  tracker: Tracker<T>,
  from: Place<T>,
  to: Place<T>,
  source: Place<T>,
) {
  require is_partial_order<T>(), preserves_order(tracker.graph), tracker.is_source(source)
  require tracker.covers(from), leads(tracker.graph, from, to)
  claim not to.meets(source)

  if tracker.frontiers.at(from.stage).first_where(time => time.is_at_or_before(from.time))
        is some(early)
      and tracker.graph.connections_from(from.stage)
          .first_where(c => c.to == to.stage and from.time.advance(c.step) == to.time)
        is some(connection)
      and early.advance(connection.step) is some(arrival) {
    sooner = Place { stage: to.stage, time: arrival }
    prove leads(tracker.graph, Place { stage: from.stage, time: early }, sooner)
    prove tracker.frontiers.feeds(tracker.graph, sooner)
    frontier_follows_reasons(tracker.frontiers, tracker.graph, sooner)
    nothing_is_before_frontier(tracker, sooner, source)
  }
}

proof fn nothing_is_before_frontier<T: Timestamp>(
  tracker: Tracker<T>,
  open: Place<T>,
  first: Place<T>,
) {
  require is_partial_order<T>(), tracker.covers(open), tracker.is_in_frontier(first)
  claim if open.meets(first) { open == first }
}

proof fn only_source_reaches_itself<T: Timestamp>(
  tracker: Tracker<T>,
  from: Place<T>,
  source: Place<T>,
) {
  require is_partial_order<T>(), preserves_order(tracker.graph), tracker.is_source(source)
  require tracker.covers(from)
  claim if could_reach(tracker.graph, from, source) { from == source }

  prove every route: Route<T> {
    if gets_to(tracker.graph, route.places, from, source) { from == source }
  } by {
    last = route.places.size - 1
    if last > 0 {
      covered_along_path(tracker, route.places[..last])
      nothing_leads_to_source(tracker, route.places[last - 1], route.places[last], source)
    }
  }
}

// A time in a frontier comes from some work. If it could go on to a due reminder, then that work is
// the reminder, and the time hasn't advanced. So it isn't earlier, and isn't on a loop.
proof fn nothing_precedes_due<T: Timestamp>(tracker: Tracker<T>, first: Place<T>, due: Place<T>) {
  require meets_all_assumptions(tracker.graph), reminder_is_due(tracker.graph, tracker.held, due)
  require tracker.is_in_frontier(first), could_reach(tracker.graph, first, due)
  claim due.time.is_at_or_before(first.time) and not leads(tracker.graph, first, due)

  covered_time_could_arrive(tracker, first.stage, first.time)
  prove every route: Route<T> {
    if brings_work(tracker.graph, tracker.held, route.places, first.stage, first.time) {
      due.time.is_at_or_before(first.time) and not leads(tracker.graph, first, due)
    }
  } by {
    end = route.places[route.places.size - 1]
    prove could_reach(tracker.graph, end, due) by { paths.earlier_reaches_too(tracker.graph, due) }
    paths.reaches_along(tracker.graph, route.places, due)

    // No other work can reach a due reminder.
    prove route.places[0] == due
    paths.time_only_rises(tracker.graph, route.places)
    paths.no_way_back(tracker.graph, route.places, end)
  }
}

proof fn due_is_source<T: Timestamp>(tracker: Tracker<T>, due: Place<T>) {
  require meets_all_assumptions(tracker.graph), reminder_is_due(tracker.graph, tracker.held, due)
  claim tracker.is_source(due)

  held_work_is_covered(tracker, due)
  if tracker.frontiers.at(due.stage).first_where(time => time.is_at_or_before(due.time))
      is some(time) {
    first = Place { stage: due.stage, time }
    paths.reaches_by_staying(tracker.graph, first, due)
    nothing_precedes_due(tracker, first, due)
  }

  prove every from: Place<T> {
    not (tracker.is_in_frontier(from) and leads(tracker.graph, from, due))
  } by {
    if tracker.is_in_frontier(from) and leads(tracker.graph, from, due) {
      paths.reaches_by_way_of(tracker.graph, from, due, due)

      // A time that fed the reminder could only have come from it, round a loop that stalls.
      nothing_precedes_due(tracker, from, due)
    }
  }
}

// A reminder that stands alone is due among any work that the frontiers cover, but for items at it.
proof fn alone_is_due<T: Timestamp>(tracker: Tracker<T>, held: Held<T>, place: Place<T>) {
  require is_partial_order<T>(), preserves_order(tracker.graph), tracker.covers_all(held)
  require stands_alone(tracker.held, tracker.frontiers, place)
  require held.reminders.at(place.stage, place.time) > 0,
    held.items.at(place.stage, place.time) == 0
  claim reminder_is_due(tracker.graph, held, place)

  alone_means_source(tracker, place)
  prove every from: Place<T> {
    if held.has(from.stage, from.time) and could_reach(tracker.graph, from, place) { from == place }
  } by {
    only_source_reaches_itself(tracker, from, place)
  }
}

proof fn due_is_exact<T: Timestamp>(tracker: Tracker<T>, place: Place<T>) {
  claim if meets_all_assumptions(tracker.graph) {
    stands_alone(tracker.held, tracker.frontiers, place)
      == reminder_is_due(tracker.graph, tracker.held, place)
  }

  if not meets_all_assumptions(tracker.graph)
      or tracker.held.reminders.at(place.stage, place.time) <= 0 {
    return
  }

  alone_means_source(tracker, place)
  if stands_alone(tracker.held, tracker.frontiers, place) {
    alone_is_due(tracker, tracker.held, place)
  } else if reminder_is_due(tracker.graph, tracker.held, place) {
    due_is_source(tracker, place)
    paths.reaches_by_staying(tracker.graph, place, place)
  }
}

proof fn due_stays_due<T: Timestamp>(
  before: Tracker<T>,
  after: Tracker<T>,
  batch: [Change<T>],
  place: Place<T>,
) {
  require after.follows(before, batch), meets_all_assumptions(before.graph)
  require stands_alone(before.held, before.frontiers, place)
  require after.held.reminders.at(place.stage, place.time) > 0
  claim stands_alone(after.held, after.frontiers, place)

  alone_means_source(before, place)
  counts.net_change_has_a_cause(batch, place.stage, place.time)
  new_work_was_covered(before, after, batch)
  alone_is_due(before, after.held, place)
  due_is_exact(after, place)
}

// Follows a frontier time's reasons backward, as `traced_back` does, but as far as they go.
proof fn traced_to_source<T: Timestamp>(
  tracker: Tracker<T>,
  places: [Place<T>],
  unseen: [Place<T>],
) {
  require loops_advance(tracker.graph)
  require is_path(tracker.graph, places), tracker.is_in_frontier(places[0])
  require every place: Place<T> {
    if tracker.is_in_frontier(place) { places.has(place) or unseen.has(place) }
  }

  decreases unseen.size
  claim any place: Place<T> { tracker.is_source(place) }

  first = places[0]
  if tracker.is_source(first) { return }

  prove every from in places { not leads(tracker.graph, from, first) } by {
    paths.no_way_back(tracker.graph, places, from)
  }

  if unseen.find_where(from => tracker.is_in_frontier(from) and leads(tracker.graph, from, first))
      is some(at) {
    traced_to_source(tracker, [unseen[at]] + places, unseen.without(at))
  }
}

proof fn work_has_a_source<T: Timestamp>(tracker: Tracker<T>, work: Place<T>) {
  require is_partial_order<T>(),
    loops_advance(tracker.graph),
    tracker.held.has(work.stage, work.time)
  claim any place: Place<T> { tracker.is_source(place) }

  first = Place { stage: work.stage, time: tracker.frontiers.at(work.stage)[0] }
  traced_to_source(tracker, [first], tracker.frontiers.frontier_places(tracker.graph.outgoing.size))
}
