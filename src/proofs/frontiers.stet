// Why counting reasons keeps the frontiers right.

part of frontiers

spec fn stored<T: Timestamp>(reasons: TimeMap<T, Int>, time: T) -> Int { reasons.get(time) else 0 }

spec fn has_no_zeros<T: Timestamp>(reasons: TimeMap<T, Int>) -> Bool {
  every time: T { reasons.get(time) != 0 }
}

spec fn Frontiers.count_at(self, place: Place<T>) -> Int {
  if @reasons.get(place.stage) is some(reasons) { stored(reasons, place.time) } else { 0 }
}

// How often the stage's frontier lists the time, which is once or not at all.
spec fn Frontiers.listings(self, place: Place<T>) -> Int { @at(place.stage).count_of(place.time) }

// The same, as far as its neighbors have heard.
spec fn Frontiers.announced(self, agenda: Agenda<T>, place: Place<T>) -> Int {
  @listings(place) - agenda.pending(place.stage, place.time)
}

// The times in the frontiers of the first `count` stages.
pub spec fn Frontiers.frontier_places(self, count: Size) -> [Place<T>] {
  opaque

  claim every place: Place<T> {
    result.count_of(place) == if place.stage < count { @listings(place) } else { 0 }
  }

  claim every place: Place<T> {
    result.has(place) == (place.stage < count and @at(place.stage).has(place.time))
  }

  if count == 0 { return [] }
  @frontier_places(count - 1) + at_stage(@at(count - 1), count - 1)
}

spec fn at_stage<T: Timestamp>(times: [T], stage: Size) -> [Place<T>] {
  claim every place: Place<T> {
    result.count_of(place) == if place.stage == stage { times.count_of(place.time) } else { 0 }
  }

  time = times.last() else return []
  at_stage(times[..times.size - 1], stage) + [Place { stage, time }]
}

// The number of connections that take work from one place to the other.
spec fn ways<T: Timestamp>(graph: Graph<T>, from: Place<T>, to: Place<T>) -> Int {
  claim result >= 0 and (result > 0) == leads(graph, from, to)

  graph.connections_from(from.stage).count(
    connection => connection.to == to.stage and from.time.advance(connection.step) == to.time
  )
}

// The reasons that a place gets from these times in its neighbors' frontiers.
spec fn received<T: Timestamp>(graph: Graph<T>, told: [Place<T>], to: Place<T>) -> Int {
  told.sum(from => ways(graph, from, to))
}

proof fn received_means_led<T: Timestamp>(graph: Graph<T>, told: [Place<T>], to: Place<T>) {
  claim received(graph, told, to) >= 0
  claim (received(graph, told, to) > 0) == any from in told { leads(graph, from, to) }

  if told.size > 0 { received_means_led(graph, told[..told.size - 1], to) }
}

// How often a frontier lists `other`, if `time` would hide it.
spec fn hidden<T: Timestamp>(frontier: [T], time: T, other: T) -> Int {
  if time.is_at_or_before(other) { frontier.count_of(other) } else { 0 }
}

// Whether `other` joins a frontier (1) or leaves it (-1) when there's a reason to expect `time`.
spec fn effect_on<T: Timestamp>(frontier: [T], time: T, other: T) -> Int {
  if has_at_or_before(frontier, time) { return 0 }
  Int(other == time) - hidden(frontier, time, other)
}

spec fn is_earliest<T: Timestamp>(map: TimeMap<T, Int>, time: T) -> Bool {
  map.has(time) and every other: T {
    if map.has(other) and other.is_at_or_before(time) { other == time }
  }
}

proof fn count_in_frontier<T: Timestamp>(map: TimeMap<T, Int>, time: T) {
  require is_partial_order<T>()
  claim map.frontier().count_of(time) == Int(is_earliest(map, time))

  time_map.frontier_is_earliest(map)
}

proof fn one_key_more<T: Timestamp>(without: TimeMap<T, Int>, including: TimeMap<T, Int>, time: T) {
  require not without.has(time), every t: T { including.has(t) == (t == time or without.has(t)) }
  claim every t: T {
    if is_partial_order<T>() {
      including.frontier().count_of(t)
        == without.frontier().count_of(t) + effect_on(without.frontier(), time, t)
    }
  } by {
    count_in_frontier(without, t)
    count_in_frontier(including, t)
    prove has_at_or_before(without.frontier(), time)
        == any x: T { without.has(x) and x.is_at_or_before(time) } by {
      time_map.frontier_is_earliest(without)
    }
  }
}

// Whether a place has a reason, and no earlier time at its stage has one.
spec fn Frontiers.is_first(self, place: Place<T>) -> Bool {
  @count_at(place) != 0 and every time: T {
    if @count_at(Place { stage: place.stage, time }) != 0 and time.is_at_or_before(place.time) {
      time == place.time
    }
  }
}

proof fn listed_means_first<T: Timestamp>(frontiers: Frontiers<T>, place: Place<T>) {
  require is_partial_order<T>()
  claim frontiers.listings(place) == Int(frontiers.is_first(place))
  claim frontiers.at(place.stage).has(place.time) == frontiers.is_first(place)

  if place.stage < frontiers.stage_count() {
    count_in_frontier(frontiers.reasons[place.stage], place.time)
  }
}

// Whether a time in the frontier of some stage leads straight to this place.
pub spec fn Frontiers.feeds(self, graph: Graph<T>, place: Place<T>) -> Bool {
  any from: Place<T> { @at(from.stage).has(from.time) and leads(graph, from, place) }
}

// A frontier covers each time that has a reason, and each time in it has one.
pub proof fn frontier_follows_reasons<T: Timestamp>(
  frontiers: Frontiers<T>,
  graph: Graph<T>,
  place: Place<T>,
) {
  spec own = frontiers.own_reasons(graph, place.stage, place.time)

  require is_partial_order<T>(), place.stage < frontiers.stage_count(), own >= 0

  claim if own > 0 or frontiers.feeds(graph, place) {
    has_at_or_before(frontiers.at(place.stage), place.time)
  }

  claim if frontiers.at(place.stage).has(place.time) { own > 0 or frontiers.feeds(graph, place) }
  claim is_antichain(frontiers.at(place.stage))

  received_means_led(graph, frontiers.frontier_places(frontiers.stage_count()), place)
  time_map.frontier_is_earliest(frontiers.reasons[place.stage])
}

pub proof fn sole_reason_is_own<T: Timestamp>(
  frontiers: Frontiers<T>,
  graph: Graph<T>,
  place: Place<T>,
) {
  spec own = frontiers.own_reasons(graph, place.stage, place.time)

  require own > 0

  claim frontiers.is_sole(place)
    == (own == 1
      and frontiers.at(place.stage).has(place.time)
      and not frontiers.feeds(graph, place))

  received_means_led(graph, frontiers.frontier_places(frontiers.stage_count()), place)
}

spec fn Frontiers.has_counted(self, before: Frontiers<T>, updates: [Update<T>]) -> Bool {
  every place: Place<T> {
    @count_at(place)
      == before.count_at(place) + updates.sum(update => update.at(place.stage, place.time))
  }
}

// Whether these are just the places that are in one of the two frontiers and not in the other.
pub spec fn Frontiers.differs_at(self, before: Frontiers<T>, changed: [(Size, T)]) -> Bool {
  (every place in changed { place.0 < @stage_count() }) and every s: Size {
    every t: T {
      if is_partial_order<T>() {
        changed.has((s, t)) == (@at(s).has(t) != before.at(s).has(t))
      }
    }
  }
}

pub proof fn changed_stages_moved<T: Timestamp>(
  after: Frontiers<T>,
  before: Frontiers<T>,
  changed: [(Size, T)],
  moved: Set<Size>,
) {
  require after.differs_at(before, changed)
  require every s: Size {
    moved.has(s) == any place in changed { place.0 == s }
  }

  claim after.has_moved_at(before, moved)

  if not is_partial_order<T>() { return }
  prove every s: Size { moved.has(s) != has_same_times(after.at(s), before.at(s)) } by {
    if changed.first_where(place => place.0 == s) is some(place) { prove changed.has((s, place.1)) }
  }
}

spec fn Run.first_told(self) -> [Place<T>] { @before.frontier_places(@before.stage_count()) }

// The reasons of its own that a place has, once the updates are made.
spec fn Run.target(self, place: Place<T>) -> Int {
  @before.own_reasons(@graph, place.stage, place.time)
    + @updates.sum(update => update.at(place.stage, place.time))
}

// What's known between two passes, on any graph. Each stage's reasons follow from what it's been
// told, and the agenda has the difference between that and the frontiers.
spec fn Run.is_under_way(
  self,
  frontiers: Frontiers<T>,
  agenda: Agenda<T>,
  told: [Place<T>],
) -> Bool {
  frontiers.stage_count() == @before.stage_count()
    and frontiers.stage_count() == @graph.outgoing.size
    and agenda.is_within(frontiers.stage_count())
    and (not is_partial_order<T>() or every place: Place<T> {
      frontiers.count_at(place) == @target(place) + received(@graph, told, place)
        and told.count_of(place) == frontiers.announced(agenda, place)
        and told.count_of(place) <= 1
    })
}

spec fn Run.has_changed(self, told: [Place<T>], changed: Set<(Size, T)>) -> Bool {
  not is_partial_order<T>() or every place: Place<T> {
    changed.has((place.stage, place.time))
      == (told.has(place) != @before.at(place.stage).has(place.time))
  }
}

// One change is taken from `agenda`, and passing it on gives `after` and `next`.
spec data Pass<T: Timestamp> {
  frontiers: Frontiers<T>,
  agenda: Agenda<T>,
  told: List<Place<T>>,
  change: Update<T>,
  after: Frontiers<T>,
  next: Agenda<T>,
}

spec fn Pass.place(self) -> Place<T> { Place { stage: @change.stage, time: @change.time } }

spec fn Pass.now_told(self) -> [Place<T>] {
  opaque

  claim every place: Place<T> {
    result.count_of(place)
      == @told.count_of(place)
        + if place != @place() { 0 } else if @told.has(place) { -1 } else { 1 }
  }

  if @told.find(@place()) is some(at) { @told.without(at) } else { @told + [@place()] }
}

spec fn Run.takes(self, pass: Pass<T>) -> Bool {
  @is_under_way(pass.frontiers, pass.agenda, pass.told)
    and pass.after.stage_count() == pass.frontiers.stage_count()
    and pass.next.is_within(pass.after.stage_count())
    and pass.change.delta != 0
    and pass.change.delta == pass.agenda.pending(pass.change.stage, pass.change.time)
    and (not is_partial_order<T>() or every place: Place<T> {
      pass.after.count_at(place)
          == pass.frontiers.count_at(place) + pass.change.delta * ways(@graph, pass.place(), place)
        and pass.after.announced(pass.next, place)
          == pass.frontiers.announced(pass.agenda, place) + pass.change.at(place.stage, place.time)
    })
}

proof fn run_begins<T: Timestamp>(run: Run<T>, frontiers: Frontiers<T>, agenda: Agenda<T>) {
  require run.has_every_place(), frontiers.has_counted(run.before, run.updates)
  require frontiers.stage_count() == run.before.stage_count()
  require frontiers.stage_count() == run.graph.outgoing.size
  require agenda.is_within(frontiers.stage_count())
  require every place: Place<T> {
    if is_partial_order<T>() {
      frontiers.announced(agenda, place) == run.before.listings(place)
    }
  }

  claim run.is_under_way(frontiers, agenda, run.first_told())
  claim if run.can_end() { run.includes(run.first_told()) }

  if not is_partial_order<T>() { return }
  prove every place: Place<T> {
    run.before.listings(place) <= 1
      and (run.before.count_at(place) != 0 or not run.before.at(place.stage).has(place.time))
  } by {
    listed_means_first(run.before, place)
  }
}

// A loss is of a time that the neighbors have been told of, and a gain is of one that they haven't.
proof fn change_is_news<T: Timestamp>(run: Run<T>, pass: Pass<T>) {
  require is_partial_order<T>(), run.takes(pass)
  claim pass.change.delta == if pass.told.has(pass.place()) { -1 } else { 1 }
  claim pass.frontiers.is_first(pass.place()) == (pass.change.delta > 0)

  listed_means_first(pass.frontiers, pass.place())
}

proof fn each_pass_keeps_count<T: Timestamp>(run: Run<T>, pass: Pass<T>) {
  require run.takes(pass)
  claim run.is_under_way(pass.after, pass.next, pass.now_told())

  if not is_partial_order<T>() { return }
  change_is_news(run, pass)
  prove every place: Place<T> {
    received(run.graph, pass.now_told(), place)
      == received(run.graph, pass.told, place)
        + pass.change.delta * ways(run.graph, pass.place(), place)
  } by {
    unfold pass.now_told()
  }
}

proof fn each_pass_is_noted<T: Timestamp>(
  run: Run<T>,
  pass: Pass<T>,
  before: Set<(Size, T)>,
  after: Set<(Size, T)>,
) {
  require run.takes(pass), run.has_changed(pass.told, before)
  require every place: (Size, T) {
    after.has(place) == (before.has(place) != (place == (pass.change.stage, pass.change.time)))
  }

  claim run.has_changed(pass.now_told(), after)
}

// With nothing left on the agenda, the stages have been told just what's in the frontiers.
proof fn run_ends<T: Timestamp>(
  run: Run<T>,
  frontiers: Frontiers<T>,
  agenda: Agenda<T>,
  told: [Place<T>],
  changed: Set<(Size, T)>,
) {
  require run.is_under_way(frontiers, agenda, told), run.has_changed(told, changed)
  require every place in changed { place.0 < frontiers.stage_count() }
  require every s: Size {
    every t: T { agenda.pending(s, t) == 0 }
  }

  claim frontiers.has_gained(run.before, run.graph, run.updates)
  claim frontiers.differs_at(run.before, changed.keys())

  if not is_partial_order<T>() { return }
  listed = frontiers.frontier_places(frontiers.stage_count())
  prove every place: Place<T> { told.count_of(place) == listed.count_of(place) }
  prove is_permutation(told, listed)
  prove every s: Size {
    every t: T {
      frontiers.own_reasons(run.graph, s, t) == run.target(Place { stage: s, time: t })
    }
  } by {
    permutation_sum(told, listed, from => ways(run.graph, from, Place { stage: s, time: t }))
  }

  prove every s: Size {
    every t: T {
      changed.keys().has((s, t)) == (frontiers.at(s).has(t) != run.before.at(s).has(t))
    }
  } by {
    place = Place { stage: s, time: t }
    prove told.count_of(place) == frontiers.at(s).count_of(t)
    prove told.has(place) == frontiers.at(s).has(t)
    prove changed.keys().has((s, t)) == changed.has((s, t))
  }
}
