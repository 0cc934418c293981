// Why counting reasons keeps the frontiers right.

part of frontiers

spec fn stored<T: Timestamp>(reasons: TimeMap<T, Int>, time: T) -> Int { reasons.get(time) else 0 }

spec fn has_no_zeros<T: Timestamp>(reasons: TimeMap<T, Int>) -> Bool {
  every time: T { reasons.get(time) != 0 }
}

spec fn frontier_of<T: Timestamp>(reasons: [TimeMap<T, Int>], stage: Int) -> [T] {
  if 0 <= stage < reasons.size { reasons[stage].frontier() } else { [] }
}

// Whether the agenda has only changed for a stage's neighbors, and not for times before this one.
spec fn has_only_heard<T: Timestamp>(
  agenda: Agenda<T>,
  before: Agenda<T>,
  time: T,
  outgoing: [Connection<T>],
) -> Bool {
  every s: Size {
    every t: T {
      if agenda.pending(s, t) != before.pending(s, t) {
        (any connection in outgoing { connection.to == s })
          and (time.is_at_or_before(t) or not is_partial_order<T>())
      }
    }
  }
}

// The number of connections that turn `time` into `arrival` at the stage `to`.
spec fn ways<T: Timestamp>(time: T, outgoing: [Connection<T>], to: Size, arrival: T) -> Int {
  outgoing.count(connection => connection.to == to and time.advance(connection.step) == arrival)
}

// The reasons that one stage's frontier gives the stage `to` to expect `arrival`.
spec fn sent<T: Timestamp>(frontier: [T], outgoing: [Connection<T>], to: Size, arrival: T) -> Int {
  frontier.sum(time => ways(time, outgoing, to, arrival))
}

// The same, from all the stages.
spec fn received<T: Timestamp>(
  graph: Graph<T>,
  reasons: [TimeMap<T, Int>],
  to: Size,
  arrival: T,
) -> Int {
  range_list(0, reasons.size)
    .sum(from => sent(frontier_of(reasons, from), graph.connections_from(from), to, arrival))
}

// The part of `sent` that comes from times that `time` would hide.
spec fn hidden_sent<T: Timestamp>(
  frontier: [T],
  time: T,
  outgoing: [Connection<T>],
  to: Size,
  arrival: T,
) -> Int {
  frontier.sum(other => if time.is_at_or_before(other) {
    ways(other, outgoing, to, arrival)
  } else {
    0
  })
}

// How much `sent` grows when the stage gets a reason to expect `time`.
spec fn extra_sent<T: Timestamp>(
  frontier: [T],
  time: T,
  outgoing: [Connection<T>],
  to: Size,
  arrival: T,
) -> Int {
  if has_at_or_before(frontier, time) { return 0 }
  ways(time, outgoing, to, arrival) - hidden_sent(frontier, time, outgoing, to, arrival)
}

spec fn with_time<T: Timestamp>(frontier: [T], time: T) -> [T] {
  if has_at_or_before(frontier, time) { return frontier }
  frontier.filter(other => not time.is_at_or_before(other)) + [time]
}

spec fn is_earliest<T: Timestamp>(map: TimeMap<T, Int>, time: T) -> Bool {
  map.has(time) and every other: T {
    if map.has(other) and other.is_at_or_before(time) { other == time }
  }
}

proof fn count_in_frontier<T: Timestamp>(map: TimeMap<T, Int>, time: T) {
  require is_partial_order<T>()
  claim map.frontier().count_of(time) == Int(is_earliest(map, time))

  time_map.frontier_is_earliest(map)
}

proof fn frontier_with_key<T: Timestamp>(
  without: TimeMap<T, Int>,
  including: TimeMap<T, Int>,
  time: T,
  x: T,
) {
  require is_partial_order<T>(), not without.has(time)
  require every t: T { including.has(t) == (t == time or without.has(t)) }
  claim including.frontier().count_of(x) == with_time(without.frontier(), time).count_of(x)

  count_in_frontier(without, x)
  count_in_frontier(including, x)
  prove has_at_or_before(without.frontier(), time)
      == any t: T { without.has(t) and t.is_at_or_before(time) } by {
    time_map.frontier_is_earliest(without)
  }
}

proof fn sent_with_time<T: Timestamp>(
  frontier: [T],
  time: T,
  outgoing: [Connection<T>],
  s: Size,
  t: T,
) {
  claim sent(with_time(frontier, time), outgoing, s, t)
    == sent(frontier, outgoing, s, t) + extra_sent(frontier, time, outgoing, s, t)
}

// A new key changes the frontier as `with_time` says, apart from its order, which a sum ignores.
proof fn one_key_more<T: Timestamp>(
  without: TimeMap<T, Int>,
  including: TimeMap<T, Int>,
  time: T,
  outgoing: [Connection<T>],
) {
  require not without.has(time), every t: T { including.has(t) == (t == time or without.has(t)) }
  claim every s: Size {
    every t: T {
      if is_partial_order<T>() {
        sent(including.frontier(), outgoing, s, t)
          == sent(without.frontier(), outgoing, s, t)
            + extra_sent(without.frontier(), time, outgoing, s, t)
      }
    }
  } by {
    grown = with_time(without.frontier(), time)
    prove every x: T { including.frontier().count_of(x) == grown.count_of(x) } by {
      frontier_with_key(without, including, time, x)
    }

    prove is_permutation(including.frontier(), grown)
    sent_with_time(without.frontier(), time, outgoing, s, t)
  }

  claim every t: T {
    if is_partial_order<T>() and has_at_or_before(without.frontier(), time) {
      including.frontier().has(t) == without.frontier().has(t)
    }
  } by {
    frontier_with_key(without, including, time, t)
  }
}

proof fn one_stage_changed<T: Timestamp>(
  graph: Graph<T>,
  before: [TimeMap<T, Int>],
  after: [TimeMap<T, Int>],
  stage: Int,
) {
  require 0 <= stage < before.size, after.size == before.size
  require every other in 0..before.size { other == stage or identical(before[other], after[other]) }
  claim every s: Size {
    every t: T {
      received(graph, after, s, t) - received(graph, before, s, t)
        == sent(after[stage].frontier(), graph.connections_from(stage), s, t)
          - sent(before[stage].frontier(), graph.connections_from(stage), s, t)
    }
  } by {
    sum_differs_at(
      range_list(0, before.size),
      stage,
      from => sent(frontier_of(after, from), graph.connections_from(from), s, t),
      from => sent(frontier_of(before, from), graph.connections_from(from), s, t),
    )
  }
}

// Whether a time in the frontier of some stage leads straight to this place.
pub spec fn Frontiers.feeds(self, graph: Graph<T>, place: Place<T>) -> Bool {
  any from in 0..@stage_count() {
    any time in @at(from) { leads(graph, Place { stage: from, time }, place) }
  }
}

proof fn sent_means_a_way<T: Timestamp>(
  graph: Graph<T>,
  frontier: [T],
  from: Size,
  place: Place<T>,
) {
  spec total = sent(frontier, graph.connections_from(from), place.stage, place.time)

  claim total >= 0
  claim (total > 0) == any time in frontier { leads(graph, Place { stage: from, time }, place) }

  if frontier.size > 0 {
    sent_means_a_way(graph, frontier[..frontier.size - 1], from, place)
  }
}

proof fn received_means_fed<T: Timestamp>(
  frontiers: Frontiers<T>,
  graph: Graph<T>,
  place: Place<T>,
) {
  spec total = received(graph, frontiers.reasons, place.stage, place.time)

  claim total >= 0 and (total > 0) == frontiers.feeds(graph, place)

  prove every from in 0..frontiers.stage_count() {
    sent(frontiers.at(from), graph.connections_from(from), place.stage, place.time) >= 0
      and (sent(frontiers.at(from), graph.connections_from(from), place.stage, place.time) > 0)
        == any time in frontiers.at(from) { leads(graph, Place { stage: from, time }, place) }
  } by {
    sent_means_a_way(graph, frontiers.at(from), from, place)
  }
}

// A frontier covers each time that has a reason, and each time in it has one.
pub proof fn frontier_follows_reasons<T: Timestamp>(
  frontiers: Frontiers<T>,
  graph: Graph<T>,
  place: Place<T>,
) {
  spec own = frontiers.own_reasons(graph, place.stage, place.time)

  require is_partial_order<T>(), place.stage < frontiers.stage_count(), own >= 0

  claim if own > 0 or frontiers.feeds(graph, place) {
    has_at_or_before(frontiers.at(place.stage), place.time)
  }

  claim if frontiers.at(place.stage).has(place.time) { own > 0 or frontiers.feeds(graph, place) }
  claim is_antichain(frontiers.at(place.stage))

  received_means_fed(frontiers, graph, place)
  time_map.frontier_is_earliest(frontiers.reasons[place.stage])
}
