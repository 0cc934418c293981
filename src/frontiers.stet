// Keeps each stage's frontier: the earliest times that may still reach it.
//
// Each stage counts its reasons to expect each time. It has one for each kind of work that it holds
// at that time, and one for each time in a neighbor's frontier that a connection turns into that
// time. Its frontier is the earliest times that have a reason. A change is passed on only if it
// moves a frontier, so the rest of the graph costs nothing.
//
// Counting is enough in spite of loops, because every loop advances time. So no time can be its own
// reason.
//
// A batch may take a frontier through many times on the way to its last. So a change to a frontier
// waits on an agenda until nothing could undo it, and the neighbors never hear of those between.

part proofs/arrivals, proofs/frontiers, proofs/runs, proofs/settling

import ./agenda { Agenda, Update, add_reasons }
import ./graph { Connection, Graph, NewConnection, are_within }
import ./paths { Place, carries, is_path, leads, loops_advance, never_turns_back }
import ./time_map { TimeMap, has_at_or_before, has_same_times, is_antichain }
import ./timestamp { Timestamp, is_partial_order }

pub type Frontiers<T: Timestamp> { reasons: List<TimeMap<T, Int>> }
  claim every stage_reasons in @reasons { has_no_zeros(stage_reasons) }

pub fn Frontiers.new(stage_count: Size) -> Frontiers<T> {
  claim result.stage_count() == stage_count
  claim every graph: Graph<T> {
    every s in 0..stage_count {
      every t: T { result.own_reasons(graph, s, t) == 0 }
    }
  } by {
    received_means_led(graph, result.frontier_places(stage_count), Place { stage: s, time: t })
  }

  Frontiers { reasons: List.filled_by(stage_count, _ => TimeMap<T, Int>.new()) }
}

pub fn Frontiers.earliest(self, stage: Size) -> List<T> { @reasons[stage].earliest() }

// Whether a time in the stage's frontier is at or before `time`.
pub fn Frontiers.covers(self, stage: Size, time: T) -> Bool { @reasons[stage].covers(time) }

// Whether `time` is in the stage's frontier, and there's just one reason to expect it.
pub fn Frontiers.has_sole_reason(self, stage: Size, time: T) -> Bool {
  claim result == @is_sole(Place { stage, time })

  @reasons[stage].get(time) == 1 and @reasons[stage].is_earliest(time)
}

// Makes some updates to the stages' own reasons, and all that follow from them. Returns each stage
// and time that has joined or left a frontier.
pub fn Frontiers.apply(edit self, graph: Graph<T>, updates: [Update<T>]) -> List<(Size, T)> {
  proved require @stage_count() == graph.outgoing.size
  proved require every update in updates { update.delta != 0 and update.stage < @stage_count() }
  proved require if is_partial_order<T>() { @can_afford(graph, updates) }
  claim never panics except [Connection.arrival, Agenda.next, add_reasons, "deep recursion"]
  claim @stage_count() == (old self).stage_count()
  claim @has_gained(old self, graph, updates)
  claim @differs_at(old self, result)

  var agenda = Agenda<T>.new()
  for update in updates { @make(update, edit agenda) }

  spec run = Run.of(graph, old self, updates)
  proof run_begins(run, self, agenda)
  @settle(graph, edit agenda, proof_only(run)).keys()
}

// Returns when the times in the frontiers would reach a new stage, once for each way that they
// would.
pub fn Frontiers.arrivals_by(self, connections: [NewConnection<T>]) -> List<T> {
  proved require are_within(connections, @stage_count())
  claim never panics except [Connection.arrival]
  claim terminates
  claim every time: T { result.count_of(time) == @arrival_count(connections, time) }
  claim every time: T { result.has(time) == @would_feed(connections, time) }

  var arrivals = List<T>()
  for connection in connections {
    if connection is :from(source, step) {
      arrivals.append(Connection<T> { to: @reasons.size, step }.arrivals(@earliest(source.index)))
    }
  }

  arrivals
}

// Gives a frontier to the stage that the graph has just gained, from what `arrivals_by` returned.
pub fn Frontiers.add_stage(edit self, graph: Graph<T>, arrivals: [T]) {
  spec added = (old self).stage_count()

  proved require added + 1 == graph.outgoing.size
  proved require every s in 0..graph.outgoing.size {
    every t: T {
      if is_partial_order<T>() {
        @own_reasons(graph, s, t) + (if s == added { arrivals.count_of(t) } else { 0 }) >= 0
      }
    }
  }

  claim never panics except [Connection.arrival, Agenda.next, add_reasons, "deep recursion"]
  claim @stage_count() == graph.outgoing.size
  claim every s in 0..graph.outgoing.size {
    every t: T {
      if is_partial_order<T>() {
        @own_reasons(graph, s, t)
          == (old self).own_reasons(graph, s, t) + if s == added { arrivals.count_of(t) } else { 0 }
      }
    }
  }

  stage: Size = @reasons.size
  @reasons.push(TimeMap.new())
  proof empty_stage_changes_nothing(self, old self, graph)
  updates = arrivals.map(time => Update { stage, time, delta: 1 })

  // Without these steps, the proof needs the longer search.
  proof arrivals_add_up(stage, arrivals, updates)
  prove if is_partial_order<T>() { @can_afford(graph, updates) } by {
    prove every s in 0..@stage_count() {
      every t: T {
        @own_reasons(graph, s, t) + updates.sum(update => update.at(s, t)) >= 0
      }
    } by {
      prove @own_reasons(graph, s, t) == (old self).own_reasons(graph, s, t)
    }
  }

  _ = @apply(graph, updates)
}

// Returns the stages whose frontiers moved, given what `apply` returned.
pub fn moved_stages<T: Timestamp>(changed: [(Size, T)]) -> Set<Size> {
  Set.of(changed.map(((stage, _)) => stage))
}

// Passes on the changes on the agenda, and those that they lead to, until there are no more.
// Returns each stage and time that has joined or left a frontier.
fn Frontiers.settle(
  edit self,
  graph: Graph<T>,
  edit agenda: Agenda<T>,
  run: ProofOnly<Run<T>>,
) -> Set<(Size, T)> {
  proved require identical(graph, run.graph) and run.has_every_place()
  proved require run.is_under_way(self, agenda, run.first_told())
  proved require if run.can_end() {
    run.includes(run.first_told()) and run.before.can_afford(graph, run.updates)
  }

  claim never panics except [Connection.arrival, Agenda.next, add_reasons, "deep recursion"]
  claim @stage_count() == (old self).stage_count()
  claim @has_gained(run.before, graph, run.updates)
  claim @differs_at(run.before, result.keys())

  // The places that the neighbors take to be in the frontiers.
  spec var told = run.first_told()
  spec most_passes = run.passes_left(told, agenda)
  spec var passes = 0

  var changed = Set<(Size, T)>()
  loop {
    // The loop ends. This stands for a `decreases`, which couldn't depend on the assumptions.
    invariant if run.can_end() { passes <= most_passes }
    invariant if run.can_end() {
      run.includes(told) and passes + run.passes_left(told, agenda) <= most_passes
    }

    invariant run.is_under_way(self, agenda, told)

    // `changed` is the difference between the old frontiers and what the neighbors have been told.
    invariant run.has_changed(told, changed)

    spec passes += 1
    spec frontiers = self
    spec waiting = agenda
    change = agenda.next() else {
      proof run_ends(run, self, waiting, told, changed)
      return changed
    }

    // A time can leave a frontier and come back, if a step merges it with an earlier one.
    spec changed_before = changed
    place = (change.stage, change.time)
    if not changed.swap_remove(place) { changed.add(place) }
    @pass_on(graph, change, edit agenda)

    spec pass = Pass { frontiers, agenda: waiting, told, change, after: self, next: agenda }
    proof each_pass_keeps_count(run, pass)
    proof each_pass_is_noted(run, pass, changed_before, changed)
    proof if run.can_end() { each_pass_gets_nearer(run, pass) }
    spec told = pass.now_told()
  }
}

// Tells a stage's neighbors that a time has joined its frontier (1) or left it (-1).
fn Frontiers.pass_on(edit self, graph: Graph<T>, change: Update<T>, edit agenda: Agenda<T>) {
  spec from = Place { stage: change.stage, time: change.time }

  proved require change.delta != 0 and change.stage < @stage_count()
  proved require @stage_count() == graph.outgoing.size and agenda.is_within(@stage_count())
  claim never panics except [Connection.arrival, add_reasons, "deep recursion"]
  claim terminates
  claim @stage_count() == (old self).stage_count() and agenda.is_within(@stage_count())
  claim every to: Place<T> {
    @count_at(to) == (old self).count_at(to) + change.delta * ways(graph, from, to)
  }

  claim every place: Place<T> {
    if is_partial_order<T>() {
      @announced(agenda, place) == (old self).announced(old agenda, place)
    }
  }

  for connection in graph.outgoing[change.stage] {
    invariant @stage_count() == (old self).stage_count() and agenda.is_within(@stage_count())

    time = connection.arrival(change.time) else continue
    @make(Update { stage: connection.to, time, delta: change.delta }, edit agenda)
  }
}

fn Frontiers.make(edit self, update: Update<T>, edit agenda: Agenda<T>) {
  require update.stage < @reasons.size
  proved require update.delta != 0
  claim never panics except [add_reasons, "deep recursion"]
  claim terminates
  claim if (old agenda).is_within(@stage_count()) { agenda.is_within(@stage_count()) }
  claim @stage_count() == (old self).stage_count()
  claim every place: Place<T> {
    @count_at(place) == (old self).count_at(place) + update.at(place.stage, place.time)
  }

  claim every place: Place<T> {
    if is_partial_order<T>() {
      @announced(agenda, place) == (old self).announced(old agenda, place)
    }
  }

  update_reasons(edit @reasons[update.stage], update, edit agenda)
}

// Makes one update to a stage's reasons, and puts any changes to its frontier on the agenda.
fn update_reasons<T: Timestamp>(
  edit reasons: TimeMap<T, Int>,
  update: Update<T>,
  edit agenda: Agenda<T>,
) {
  claim never panics except [add_reasons, "deep recursion"]
  claim terminates
  claim if has_no_zeros(old reasons) and update.delta != 0 { has_no_zeros(reasons) }
  claim every t: T {
    stored(reasons, t) == stored(old reasons, t) + update.at(update.stage, t)
  }

  claim every s: Size {
    every t: T {
      s == update.stage or agenda.pending(s, t) == (old agenda).pending(s, t)
    }
  }

  claim every t: T {
    if is_partial_order<T>() {
      agenda.pending(update.stage, t) - (old agenda).pending(update.stage, t)
        == reasons.frontier().count_of(t) - (old reasons).frontier().count_of(t)
    }
  }

  Update { stage, time, delta } = update
  if edit reasons.get(time) is some(total) {
    total = add_reasons(total, delta)
    if total != 0 { return }
    reasons.remove(time)
    proof one_key_more(reasons, old reasons, time)
    note(reasons, stage, time, -1, edit agenda)
  } else {
    note(reasons, stage, time, 1, edit agenda)
    reasons.insert(time, delta)
    proof one_key_more(old reasons, reasons, time)
  }
}

// Notes that `time` has joined a stage's frontier (1) or left it (-1), unless an earlier time hides
// it. The times that it hides in turn go the other way. `others` is the reasons without `time`.
fn note<T: Timestamp>(
  others: TimeMap<T, Int>,
  stage: Size,
  time: T,
  delta: Int,
  edit agenda: Agenda<T>,
) {
  proved require delta == 1 or delta == -1
  claim never panics except [add_reasons]
  claim terminates
  claim every s: Size {
    every t: T {
      agenda.pending(s, t)
        == (old agenda).pending(s, t)
          + if s == stage { delta * effect_on(others.frontier(), time, t) } else { 0 }
    }
  }

  if others.covers(time) { return }
  agenda.add(stage, time, delta)
  for done, other in others.earliest() {
    invariant every s: Size {
      every t: T {
        agenda.pending(s, t)
          == (old agenda).pending(s, t)
            + if s == stage {
              delta * (Int(t == time) - hidden(others.frontier()[..done], time, t))
            } else {
              0
            }
      }
    }

    if time.is_at_or_before(other) { agenda.add(stage, other, -delta) }
  }
}

pub spec fn Frontiers.stage_count(self) -> Int { @reasons.size }

pub spec fn Frontiers.at(self, stage: Int) -> [T] {
  if 0 <= stage < @reasons.size { @reasons[stage].frontier() } else { [] }
}

pub spec fn Frontiers.is_sole(self, place: Place<T>) -> Bool {
  @count_at(place) == 1 and @at(place.stage).has(place.time)
}

// A stage's reasons to expect a time, apart from those that its neighbors' frontiers give it.
pub spec fn Frontiers.own_reasons(self, graph: Graph<T>, stage: Size, time: T) -> Int {
  @count_at(Place { stage, time })
    - received(graph, @frontier_places(@stage_count()), Place { stage, time })
}

// Whether a time in a frontier would lead straight to a new stage at `time`.
pub spec fn Frontiers.would_feed(self, connections: [NewConnection<T>], time: T) -> Bool {
  any connection in connections {
    connection is :from(source, step)
      and any first in @at(source.index) { first.advance(step) == time }
  }
}

// The number of ways that one would.
pub spec fn Frontiers.arrival_count(self, connections: [NewConnection<T>], time: T) -> Int {
  connections.sum(connection => @brought_by(connection, time))
}

// Whether these updates leave no stage with fewer than 0 reasons of its own.
pub spec fn Frontiers.can_afford(self, graph: Graph<T>, updates: [Update<T>]) -> Bool {
  every s in 0..@stage_count() {
    every t: T {
      @own_reasons(graph, s, t) + updates.sum(update => update.at(s, t)) >= 0
    }
  }
}

// Whether the stages' own reasons have changed by just these updates.
pub spec fn Frontiers.has_gained(
  self,
  before: Frontiers<T>,
  graph: Graph<T>,
  updates: [Update<T>],
) -> Bool {
  not is_partial_order<T>() or every s in 0..@stage_count() {
    every t: T {
      @own_reasons(graph, s, t)
        == before.own_reasons(graph, s, t) + updates.sum(update => update.at(s, t))
    }
  }
}

// Whether these are just the stages that don't have the frontier that they had before.
pub spec fn Frontiers.has_moved_at(self, before: Frontiers<T>, moved: Set<Size>) -> Bool {
  (every s in moved { s < @stage_count() }) and every s in 0..@stage_count() {
    if is_partial_order<T>() { moved.has(s) != has_same_times(@at(s), before.at(s)) }
  }
}
