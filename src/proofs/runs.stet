// Why propagation only visits a finite list of places, though a loop has endless times.
//
// The agenda hands out the earliest changes first, so the frontiers at earlier times are final. A
// time can then only get a reason if it's a few connections away from the work and the reasons that
// there were at the start, which are the seeds.

part of frontiers

// One call of `apply`. Its places are all those that could have a reason before it ends.
spec data Run<T: Timestamp> {
  graph: Graph<T>,
  before: Frontiers<T>,
  updates: List<Update<T>>,
  seeds: List<Place<T>>,
  places: List<Place<T>>,
}

spec fn Run.of(graph: Graph<T>, before: Frontiers<T>, updates: [Update<T>]) -> Run<T> {
  opaque

  claim identical(result.graph, graph)
    and identical(result.before, before)
    and identical(result.updates, updates)
  claim result.has_every_place()

  seeds = before.places(before.stage_count())
    + updates.map(update => Place { stage: update.stage, time: update.time })
  near = within_reach(graph, seeds, before.stage_count() + 1)
  Run { graph, before, updates, seeds, places: at_every_stage(near, before.stage_count()) }
}

// Whether the spec's assumptions hold. Connections don't have to preserve order for a run to end.
spec fn Run.can_end(self) -> Bool {
  is_partial_order<T>() and loops_advance(@graph) and never_turns_back(@graph)
}

spec fn Run.has_every_place(self) -> Bool {
  (every place: Place<T> { @before.count_at(place) == 0 or @seeds.has(place) })
    and (every update in @updates { @seeds.has(Place { stage: update.stage, time: update.time }) })
    and (every place in @seeds { place.stage >= @before.stage_count() or @places.has(place) })
    and (every place in within_reach(@graph, @seeds, @before.stage_count() + 1) {
      place.stage >= @before.stage_count() or @places.has(place)
    })
    and every place in @places {
      every stage in 0..@before.stage_count() { @places.has(Place { stage, time: place.time }) }
    }
}

// The places that have a reason, at the first `count` stages.
spec fn Frontiers.places(self, count: Int) -> [Place<T>] {
  require 0 <= count <= @stage_count()
  claim every place: Place<T> {
    if place.stage < count and @count_at(place) != 0 { result.has(place) }
  }

  if count == 0 { return [] }
  @places(count - 1) + @reasons[count - 1].times().map(time => Place { stage: count - 1, time })
}

// Where work at these places could go in at most this many connections.
spec fn within_reach<T: Timestamp>(graph: Graph<T>, seeds: [Place<T>], steps: Int) -> [Place<T>] {
  opaque

  claim every seed in seeds { result.has(seed) }

  if steps <= 0 { return seeds }
  seeds + within_reach(graph, seeds, steps - 1).flat_map(place => next_places(graph, place))
}

spec fn next_places<T: Timestamp>(graph: Graph<T>, from: Place<T>) -> [Place<T>] {
  claim every to: Place<T> {
    if leads(graph, from, to) { result.has(to) }
  }

  graph.connections_from(from.stage).map(connection => Place {
    stage: connection.to,
    time: from.time.advance(connection.step) else from.time,
  })
}

proof fn one_step_further<T: Timestamp>(
  graph: Graph<T>,
  seeds: [Place<T>],
  steps: Int,
  from: Place<T>,
  to: Place<T>,
) {
  require steps >= 0, within_reach(graph, seeds, steps).has(from), leads(graph, from, to)
  claim within_reach(graph, seeds, steps + 1).has(to)
}

// The times of these places, at each of the first `count` stages.
spec fn at_every_stage<T: Timestamp>(places: [Place<T>], count: Size) -> [Place<T>] {
  opaque

  claim every place: Place<T> {
    result.has(place) == (place.stage < count and any other in places { other.time == place.time })
  }

  if count == 0 { return [] }
  at_every_stage(places, count - 1)
    + places.map(place => Place { stage: count - 1, time: place.time })
}

spec fn Run.includes(self, told: [Place<T>]) -> Bool {
  every place in told { @places.has(place) }
}

proof fn targets_are_seeds<T: Timestamp>(run: Run<T>, place: Place<T>) {
  require run.has_every_place()
  claim if run.target(place) > 0 { run.seeds.has(place) }
}

// Whether each time in a frontier, up to this one, is a seed or follows from another.
spec fn is_seeded_until<T: Timestamp>(
  graph: Graph<T>,
  frontiers: Frontiers<T>,
  seeds: [Place<T>],
  time: T,
) -> Bool {
  every place: Place<T> {
    if frontiers.at(place.stage).has(place.time) and place.time.is_at_or_before(time) {
      seeds.has(place) or frontiers.feeds(graph, place)
    }
  }
}

// Follows a frontier time's reasons backward. No stage comes up twice, since it would have two
// times in its frontier with one before the other. So a seed is no further back than there are
// stages.
proof fn frontier_is_near_seeds<T: Timestamp>(
  graph: Graph<T>,
  frontiers: Frontiers<T>,
  seeds: [Place<T>],
  time: T,
  path: [Place<T>],
  unseen: [Int],
) {
  require is_partial_order<T>(), loops_advance(graph), never_turns_back(graph)
  require is_seeded_until(graph, frontiers, seeds, time)
  require is_path(graph, path), path[0].time.is_at_or_before(time)
  require every place in path {
    frontiers.at(place.stage).has(place.time) and path[0].time.is_at_or_before(place.time)
  }

  require every stage in 0..frontiers.stage_count() {
    unseen.has(stage) or any place in path { place.stage == stage }
  }

  decreases unseen.size
  claim within_reach(graph, seeds, unseen.size).has(path[0])

  first = path[0]
  if seeds.has(first) { return }
  prove every source: Place<T> {
    if frontiers.at(source.stage).has(source.time) and leads(graph, source, first) {
      within_reach(graph, seeds, unseen.size).has(first)
    }
  } by {
    prove every place in path { place.stage != source.stage } by {
      if place.stage == source.stage {
        time_map.frontier_is_earliest(frontiers.reasons[source.stage])

        // A frontier has no time before another, so the path would have come back to where it was.
        prove place == source
        paths.no_way_back(graph, path, source)
      }
    }

    prove unseen.has(source.stage)
    if unseen.find(source.stage) is some(at) {
      frontier_is_near_seeds(graph, frontiers, seeds, time, [source] + path, unseen.without(at))
      one_step_further(graph, seeds, unseen.size - 1, source, first)
    }
  }
}

// What's known of a pass, on a graph that meets the assumptions.
spec fn Run.is_at(self, pass: Pass<T>) -> Bool {
  @has_every_place()
    and @can_end()
    and @before.can_afford(@graph, @updates)
    and @includes(pass.told)
    and @takes(pass)
    and pass.agenda.is_next(pass.change)
}

// A time in a frontier is a seed, or follows from one that its stage has been told of.
proof fn first_has_a_cause<T: Timestamp>(run: Run<T>, pass: Pass<T>, place: Place<T>) {
  require run.is_at(pass), pass.frontiers.at(place.stage).has(place.time)
  claim run.seeds.has(place) or any source in pass.told { leads(run.graph, source, place) }

  listed_means_first(pass.frontiers, place)
  received_means_led(run.graph, pass.told, place)
  targets_are_seeds(run, place)
}

// Nothing is waiting at an earlier time, so the neighbors know the frontiers there.
proof fn earlier_is_listed<T: Timestamp>(run: Run<T>, pass: Pass<T>, place: Place<T>) {
  require run.is_at(pass), pass.told.has(place)
  require place.time.is_at_or_before(pass.change.time), place.time != pass.change.time
  claim pass.frontiers.at(place.stage).has(place.time)

  prove pass.agenda.pending(place.stage, place.time) == 0
}

proof fn earlier_is_seeded<T: Timestamp>(run: Run<T>, pass: Pass<T>, time: T) {
  require run.is_at(pass), time.is_at_or_before(pass.change.time), time != pass.change.time
  claim is_seeded_until(run.graph, pass.frontiers, run.seeds, time)

  prove every place: Place<T> {
    if pass.frontiers.at(place.stage).has(place.time) and place.time.is_at_or_before(time) {
      run.seeds.has(place) or pass.frontiers.feeds(run.graph, place)
    }
  } by {
    first_has_a_cause(run, pass, place)
    if pass.told.first_where(source => leads(run.graph, source, place)) is some(source) {
      earlier_is_listed(run, pass, source)
    }
  }
}

// Only the run's places are ever announced.
proof fn change_is_expected<T: Timestamp>(run: Run<T>, pass: Pass<T>) {
  spec place = pass.place()

  require run.is_at(pass)

  claim run.places.has(place)

  change_is_news(run, pass)
  if pass.told.has(place) { return }
  first_has_a_cause(run, pass, place)
  if run.seeds.has(place) { return }

  if pass.told.first_where(source => leads(run.graph, source, place)) is some(source) {
    prove run.places.has(source)
    if source.time == place.time { return }
    earlier_is_listed(run, pass, source)
    earlier_is_seeded(run, pass, source.time)
    stages = range_list(0, pass.frontiers.stage_count())
    frontier_is_near_seeds(run.graph, pass.frontiers, run.seeds, source.time, [source], stages)
    one_step_further(run.graph, run.seeds, pass.frontiers.stage_count(), source, place)
  }
}
