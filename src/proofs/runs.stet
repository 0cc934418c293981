// Why propagation only visits a finite list of places, though a loop has endless times.
//
// The agenda hands out the earliest updates first, so the frontiers at earlier times are final. A
// time can then only get a reason if it's a few connections away from the work and the reasons that
// there were at the start, which are the seeds.

part of frontiers

// One call of `apply`. Its places are all those that could have a reason before it ends.
spec data Run<T: Timestamp> {
  graph: Graph<T>,
  before: Frontiers<T>,
  updates: List<Update<T>>,
  seeds: List<Place<T>>,
  places: List<Place<T>>,
}

spec fn Run.of(graph: Graph<T>, before: Frontiers<T>, updates: [Update<T>]) -> Run<T> {
  opaque

  claim identical(result.graph, graph)
    and identical(result.before, before)
    and identical(result.updates, updates)
  claim result.has_every_place()

  seeds = before.places(before.stage_count())
    + updates.map(update => Place { stage: update.stage, time: update.time })
  near = within_reach(graph, seeds, before.stage_count() + 1)
  Run { graph, before, updates, seeds, places: at_every_stage(near, before.stage_count()) }
}

// Whether the spec's assumptions hold. Connections don't have to preserve order for a run to end.
spec fn Run.can_end(self) -> Bool {
  is_partial_order<T>() and loops_advance(@graph) and never_turns_back(@graph)
}

// What's known between two updates, on any graph.
spec fn Run.is_under_way(
  self,
  frontiers: Frontiers<T>,
  agenda: Agenda<T>,
  moved: Set<Size>,
) -> Bool {
  frontiers.stage_count() == @before.stage_count()
    and frontiers.stage_count() == @graph.outgoing.size
    and agenda.is_within(frontiers.stage_count())
    and frontiers.has_gained(@before, @graph, @updates, agenda)
    and frontiers.has_only_moved(@before, moved)
}

spec fn Run.has_every_place(self) -> Bool {
  (every place: Place<T> { @before.count_at(place) == 0 or @seeds.has(place) })
    and (every update in @updates { @seeds.has(Place { stage: update.stage, time: update.time }) })
    and (every place in @seeds { place.stage >= @before.stage_count() or @places.has(place) })
    and (every place in within_reach(@graph, @seeds, @before.stage_count() + 1) {
      place.stage >= @before.stage_count() or @places.has(place)
    })
    and every place in @places {
      every stage in 0..@before.stage_count() { @places.has(Place { stage, time: place.time }) }
    }
}

spec fn Frontiers.count_at(self, place: Place<T>) -> Int {
  if @reasons.get(place.stage) is some(reasons) { stored(reasons, place.time) } else { 0 }
}

// The places that have a reason, at the first `count` stages.
spec fn Frontiers.places(self, count: Int) -> [Place<T>] {
  require 0 <= count <= @stage_count()
  claim every place: Place<T> {
    if place.stage < count and @count_at(place) != 0 { result.has(place) }
  }

  if count == 0 { return [] }
  @places(count - 1) + @reasons[count - 1].times().map(time => Place { stage: count - 1, time })
}

// Where work at these places could go in at most this many connections.
spec fn within_reach<T: Timestamp>(graph: Graph<T>, seeds: [Place<T>], steps: Int) -> [Place<T>] {
  opaque

  claim every seed in seeds { result.has(seed) }

  if steps <= 0 { return seeds }
  seeds + within_reach(graph, seeds, steps - 1).flat_map(place => next_places(graph, place))
}

spec fn next_places<T: Timestamp>(graph: Graph<T>, from: Place<T>) -> [Place<T>] {
  claim every to: Place<T> {
    if leads(graph, from, to) { result.has(to) }
  }

  graph.connections_from(from.stage).map(connection => Place {
    stage: connection.to,
    time: from.time.advance(connection.step) else from.time,
  })
}

proof fn one_step_further<T: Timestamp>(
  graph: Graph<T>,
  seeds: [Place<T>],
  steps: Int,
  from: Place<T>,
  to: Place<T>,
) {
  require steps >= 0, within_reach(graph, seeds, steps).has(from), leads(graph, from, to)
  claim within_reach(graph, seeds, steps + 1).has(to)
}

// The times of these places, at each of the first `count` stages.
spec fn at_every_stage<T: Timestamp>(places: [Place<T>], count: Size) -> [Place<T>] {
  opaque

  claim every place: Place<T> {
    result.has(place) == (place.stage < count and any other in places { other.time == place.time })
  }

  if count == 0 { return [] }
  at_every_stage(places, count - 1)
    + places.map(place => Place { stage: count - 1, time: place.time })
}

// Whether only the run's places have reasons, and no count is negative.
spec fn Run.includes(self, frontiers: Frontiers<T>) -> Bool {
  opaque
  every place: Place<T> {
    frontiers.count_at(place) == 0 or (frontiers.count_at(place) > 0 and @places.has(place))
  }
}

spec fn Frontiers.has_counted(self, before: Frontiers<T>, updates: [Update<T>]) -> Bool {
  every place: Place<T> {
    @count_at(place)
      == before.count_at(place) + updates.sum(update => update.at(place.stage, place.time))
  }
}

proof fn run_begins<T: Timestamp>(run: Run<T>, frontiers: Frontiers<T>) {
  require run.has_every_place(), frontiers.has_counted(run.before, run.updates)
  require frontiers.stage_count() == run.before.stage_count()
  claim if run.before.can_afford(run.graph, run.updates) { run.includes(frontiers) } by {
    prove every place: Place<T> {
      frontiers.count_at(place) == 0 or (frontiers.count_at(place) > 0 and run.places.has(place))
    } by {
      received_means_fed(run.before, run.graph, place)
      only_seeds_are_updated(run, place)
    }
  }
}

// The reasons of its own that a place will have in the end.
spec fn Run.target(self, place: Place<T>) -> Int {
  @before.own_reasons(@graph, place.stage, place.time)
    + @updates.sum(update => update.at(place.stage, place.time))
}

proof fn targets_are_seeds<T: Timestamp>(run: Run<T>, place: Place<T>) {
  require run.has_every_place()
  claim if run.target(place) > 0 { run.seeds.has(place) }

  received_means_fed(run.before, run.graph, place)
}

proof fn only_seeds_are_updated<T: Timestamp>(run: Run<T>, place: Place<T>) {
  require run.has_every_place()
  claim run.seeds.has(place) or run.updates.sum(update => update.at(place.stage, place.time)) == 0
}

// Whether each stage's own reasons, at this time and before, are just those of some seeds.
spec fn is_seeded_until<T: Timestamp>(
  graph: Graph<T>,
  frontiers: Frontiers<T>,
  seeds: [Place<T>],
  time: T,
) -> Bool {
  every place: Place<T> {
    if place.stage < frontiers.stage_count() and place.time.is_at_or_before(time) {
      frontiers.own_reasons(graph, place.stage, place.time) == 0
        or (frontiers.own_reasons(graph, place.stage, place.time) > 0 and seeds.has(place))
    }
  }
}

// Follows a frontier time's reasons backward. No stage comes up twice, since it would have two
// times in its frontier with one before the other. So a seed is no further back than there are
// stages.
proof fn frontier_is_near_seeds<T: Timestamp>(
  graph: Graph<T>,
  frontiers: Frontiers<T>,
  seeds: [Place<T>],
  time: T,
  path: [Place<T>],
  unseen: [Int],
) {
  require is_partial_order<T>(), loops_advance(graph), never_turns_back(graph)
  require is_seeded_until(graph, frontiers, seeds, time)
  require is_path(graph, path), path[0].time.is_at_or_before(time)
  require every place in path {
    frontiers.at(place.stage).has(place.time) and path[0].time.is_at_or_before(place.time)
  }

  require every stage in 0..frontiers.stage_count() {
    unseen.has(stage) or any place in path { place.stage == stage }
  }

  decreases unseen.size
  claim within_reach(graph, seeds, unseen.size).has(path[0])

  first = path[0]
  if seeds.has(first) { return }
  frontier_follows_reasons(frontiers, graph, first)
  prove every source: Place<T> {
    if frontiers.at(source.stage).has(source.time) and leads(graph, source, first) {
      within_reach(graph, seeds, unseen.size).has(first)
    }
  } by {
    prove every place in path { place.stage != source.stage } by {
      if place.stage == source.stage {
        time_map.frontier_is_earliest(frontiers.reasons[source.stage])

        // A frontier has no time before another, so the path would have come back to where it was.
        prove place == source
        paths.no_way_back(graph, path, source)
      }
    }

    prove unseen.has(source.stage)
    if unseen.find(source.stage) is some(at) {
      frontier_is_near_seeds(graph, frontiers, seeds, time, [source] + path, unseen.without(at))
      one_step_further(graph, seeds, unseen.size - 1, source, first)
    }
  }
}

// What's known between two updates.
spec fn Run.is_at(self, frontiers: Frontiers<T>, agenda: Agenda<T>) -> Bool {
  @has_every_place()
    and @can_end()
    and @before.can_afford(@graph, @updates)
    and frontiers.stage_count() == @before.stage_count()
    and frontiers.has_gained(@before, @graph, @updates, agenda)
    and @includes(frontiers)
}

// An update never leaves a count negative, and only gives a first reason to one of the run's
// places.
proof fn update_is_expected<T: Timestamp>(
  run: Run<T>,
  frontiers: Frontiers<T>,
  agenda: Agenda<T>,
  update: Update<T>,
) {
  spec place = Place { stage: update.stage, time: update.time }

  require run.is_at(frontiers, agenda), update.stage < frontiers.stage_count()
  require agenda.is_next(update),
    update.delta != 0,
    update.delta == agenda.pending(update.stage, update.time)

  claim frontiers.count_at(place) + update.delta >= 0
  claim run.places.has(place)

  unfold run.includes(frontiers)
  received_means_fed(frontiers, run.graph, place)
  targets_are_seeds(run, place)
  prove frontiers.own_reasons(run.graph, place.stage, place.time) + update.delta
    == run.target(place)
  prove run.target(place) >= 0
  if frontiers.count_at(place) != 0 or run.target(place) > 0 { return }

  prove frontiers.feeds(run.graph, place)
  prove every source: Place<T> {
    if frontiers.at(source.stage).has(source.time) and leads(run.graph, source, place) {
      run.places.has(place)
    }
  } by {
    if source.time == place.time {
      time_map.frontier_is_earliest(frontiers.reasons[source.stage])
      prove frontiers.count_at(source) != 0
      prove run.places.has(source)
    } else {
      // Nothing is waiting at an earlier time, so the frontiers there are final.
      prove source.time.is_at_or_before(place.time)
      earlier_is_seeded(run, frontiers, agenda, update, source.time)
      stages = range_list(0, frontiers.stage_count())
      frontier_is_near_seeds(run.graph, frontiers, run.seeds, source.time, [source], stages)
      one_step_further(run.graph, run.seeds, frontiers.stage_count(), source, place)
    }
  }
}

proof fn earlier_is_seeded<T: Timestamp>(
  run: Run<T>,
  frontiers: Frontiers<T>,
  agenda: Agenda<T>,
  update: Update<T>,
  time: T,
) {
  require run.is_at(frontiers, agenda), agenda.is_next(update)
  require time.is_at_or_before(update.time), time != update.time
  claim is_seeded_until(run.graph, frontiers, run.seeds, time)

  prove every place: Place<T> {
    if place.stage < frontiers.stage_count() and place.time.is_at_or_before(time) {
      frontiers.own_reasons(run.graph, place.stage, place.time) == run.target(place)
        and run.target(place) >= 0
        and (run.target(place) == 0 or run.seeds.has(place))
    }
  } by {
    targets_are_seeds(run, place)
  }
}
