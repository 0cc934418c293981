// Keeps each stage's frontier: the earliest times that may still reach it.
//
// Each stage counts its reasons to expect each time. It has one if it holds work at that time, and
// one for each time in a neighbor's frontier that a connection turns into that time. Its frontier
// is the earliest times that have a reason. A change is passed on only if it moves a frontier, so
// the rest of the graph costs nothing.
//
// Counting is enough in spite of loops, because every loop advances time. So no time can be its own
// reason.

part proofs/frontiers, proofs/runs, proofs/settling

import ./agenda { Agenda, Update, add_reasons }
import ./graph { Connection, Graph }
import ./paths { Place, is_path, leads, loops_advance, never_turns_back }
import ./time_map { TimeMap, has_at_or_before, has_same_times, is_antichain }
import ./timestamp { Timestamp, is_partial_order }

pub type Frontiers<T: Timestamp> { reasons: List<TimeMap<T, Int>> }
  claim every stage_reasons in @reasons { has_no_zeros(stage_reasons) }

pub fn Frontiers.new(stage_count: Size) -> Frontiers<T> {
  claim result.stage_count() == stage_count
  claim every graph: Graph<T> {
    every s in 0..stage_count {
      every t: T { result.own_reasons(graph, s, t) == 0 }
    }
  }

  Frontiers { reasons: List.filled_by(stage_count, _ => TimeMap<T, Int>.new()) }
}

pub fn Frontiers.earliest(self, stage: Size) -> List<T> { @reasons[stage].earliest() }

// Whether a time in the stage's frontier is at or before `time`.
pub fn Frontiers.covers(self, stage: Size, time: T) -> Bool { @reasons[stage].covers(time) }

// Makes some updates to the stages' own reasons, and all that follow from them. No two may be for
// the same stage and time. Returns the stages whose frontiers moved.
pub fn Frontiers.apply(edit self, graph: Graph<T>, updates: [Update<T>]) -> Set<Size> {
  proved require @stage_count() == graph.outgoing.size
  proved require every update in updates { update.delta != 0 and update.stage < @stage_count() }
  proved require if is_partial_order<T>() { @can_afford(graph, updates) }
  claim never panics except [Connection.arrival, Agenda.next, add_reasons, "deep recursion"]
  claim @stage_count() == (old self).stage_count()
  claim @has_gained(old self, graph, updates, none)
  claim @has_only_moved(old self, result)

  // These are all made before any is passed on, so that neighbors only hear of their net effect.
  var agenda = Agenda<T>.new(), moved = Set<Size>()
  for done, update in updates {
    invariant @stage_count() == (old self).stage_count() and agenda.is_within(@stage_count())
    invariant @has_gained(old self, graph, updates[..done], agenda)
    invariant @has_counted(old self, updates[..done])
    invariant @has_only_moved(old self, moved)

    if @make(graph, update, edit agenda) { moved.add(update.stage) }
  }

  spec run = Run.of(graph, old self, updates)
  proof run_begins(run, self)
  @settle(graph, edit agenda, edit moved, proof_only(run))
  moved
}

// Makes the updates on the agenda, and those that they lead to, until there are no more.
fn Frontiers.settle(
  edit self,
  graph: Graph<T>,
  edit agenda: Agenda<T>,
  edit moved: Set<Size>,
  run: ProofOnly<Run<T>>,
) {
  proved require identical(graph, run.graph) and run.has_every_place()
  proved require run.is_under_way(self, agenda, moved)
  proved require if run.can_end() {
    run.includes(self) and run.before.can_afford(graph, run.updates)
  }

  claim never panics except [Connection.arrival, Agenda.next, add_reasons, "deep recursion"]
  claim @stage_count() == (old self).stage_count()
  claim @has_gained(run.before, graph, run.updates, none)
  claim @has_only_moved(run.before, moved)

  spec most_passes = run.passes_left(self, agenda)
  spec var passes = 0

  // In this order, a time only leaves a frontier if it's gone for good, so `moved` has no extras.
  loop {
    // The loop ends. This stands for a `decreases`, which couldn't depend on the assumptions.
    invariant if run.can_end() { passes <= most_passes }
    invariant if run.can_end() {
      run.includes(self) and passes + run.passes_left(self, agenda) <= most_passes
    }

    invariant run.is_under_way(self, agenda, moved)

    spec passes += 1
    spec frontiers = self
    spec waiting = agenda
    update = agenda.next() else return
    spec rest = agenda
    if @make(graph, update, edit agenda) { moved.add(update.stage) }
    prove @has_gained(run.before, graph, run.updates, agenda)
    prove @has_only_moved(run.before, moved)
    spec pass = Pass { frontiers, agenda: waiting, update, rest, after: self, next: agenda }
    proof if run.can_end() { each_pass_gets_nearer(run, pass) }
  }
}

fn Frontiers.make(edit self, graph: Graph<T>, update: Update<T>, edit agenda: Agenda<T>) -> Bool {
  require update.stage < @reasons.size
  proved require update.delta != 0
  proved require @stage_count() == graph.outgoing.size
  claim never panics except [Connection.arrival, add_reasons, "deep recursion"]
  claim terminates
  claim if (old agenda).is_within(@stage_count()) { agenda.is_within(@stage_count()) }
  claim @stage_count() == (old self).stage_count()
  claim if is_partial_order<T>() {
    every s in 0..@stage_count() {
      every t: T {
        @own_reasons(graph, s, t) + agenda.pending(s, t)
          == (old self).own_reasons(graph, s, t) + (old agenda).pending(s, t) + update.at(s, t)
      }
    }
  }

  claim every s in 0..@stage_count() {
    if is_partial_order<T>() and not (result and s == update.stage) {
      has_same_times(@at(s), (old self).at(s))
    }
  }

  claim every place: Place<T> {
    @count_at(place) == (old self).count_at(place) + update.at(place.stage, place.time)
  }

  claim if is_partial_order<T>() {
    is_echo(
      agenda,
      old agenda,
      update.time,
      (old self).count_at(Place { stage: update.stage, time: update.time }),
      @count_at(Place { stage: update.stage, time: update.time }),
    )
  }

  has_moved = count(edit @reasons[update.stage], update, graph.outgoing[update.stage], edit agenda)
  proof one_stage_changed(graph, old @reasons, @reasons, update.stage)
  has_moved
}

// Makes one update to a stage's reasons. If that moves its frontier, this puts the effects on its
// neighbors on the agenda, and returns true.
fn count<T: Timestamp>(
  edit reasons: TimeMap<T, Int>,
  update: Update<T>,
  outgoing: [Connection<T>],
  edit agenda: Agenda<T>,
) -> Bool {
  claim never panics except [Connection.arrival, add_reasons, "deep recursion"]
  claim terminates
  claim if has_no_zeros(old reasons) and update.delta != 0 { has_no_zeros(reasons) }
  claim every t: T {
    stored(reasons, t) == stored(old reasons, t) + update.at(update.stage, t)
  }

  claim if is_partial_order<T>() and not result {
    has_same_times(reasons.frontier(), (old reasons).frontier())
  }

  claim has_only_heard(agenda, old agenda, update.time, outgoing)

  claim if is_partial_order<T>() and has_no_zeros(old reasons) {
    is_echo(
      agenda,
      old agenda,
      update.time,
      stored(old reasons, update.time),
      stored(reasons, update.time),
    )
  }

  // The neighbors are told exactly how the frontier changed.
  claim if is_partial_order<T>() {
    every s: Size {
      every t: T {
        agenda.pending(s, t) - (old agenda).pending(s, t)
          == sent(reasons.frontier(), outgoing, s, t)
            - sent((old reasons).frontier(), outgoing, s, t)
      }
    }
  }

  Update { time, delta, .. } = update
  if edit reasons.get(time) is some(total) {
    total = add_reasons(total, delta)
    if total != 0 { return false }
    reasons.remove(time)
    proof one_key_more(reasons, old reasons, time, outgoing)
    return announce(reasons, time, -1, outgoing, edit agenda)
  }

  has_moved = announce(reasons, time, 1, outgoing, edit agenda)
  reasons.insert(time, delta)
  proof one_key_more(old reasons, reasons, time, outgoing)
  has_moved
}

// Tells a stage's neighbors that `time` has come (1) or gone (-1), unless an earlier time hides it.
// The times that it hides in turn go the other way. `others` is the stage's reasons without `time`.
fn announce<T: Timestamp>(
  others: TimeMap<T, Int>,
  time: T,
  delta: Int,
  outgoing: [Connection<T>],
  edit agenda: Agenda<T>,
) -> Bool {
  proved require delta == 1 or delta == -1
  claim never panics except [Connection.arrival, add_reasons]
  claim terminates
  claim result == not has_at_or_before(others.frontier(), time)
  claim every s: Size {
    every t: T {
      agenda.pending(s, t)
        == (old agenda).pending(s, t) + delta * extra_sent(others.frontier(), time, outgoing, s, t)
    }
  }

  claim has_only_heard(agenda, old agenda, time, outgoing)
  claim every s: Size {
    if is_partial_order<T>() and delta < 0 {
      agenda.pending(s, time) <= (old agenda).pending(s, time)
    }
  }

  if others.covers(time) { return false }
  send(time, delta, outgoing, edit agenda)
  for done, other in others.earliest() {
    invariant every s: Size {
      every t: T {
        agenda.pending(s, t)
          == (old agenda).pending(s, t) + delta * (
            ways(time, outgoing, s, t)
              - hidden_sent(others.frontier()[..done], time, outgoing, s, t)
          )
      }
    }

    if time.is_at_or_before(other) { send(other, -delta, outgoing, edit agenda) }
  }

  true
}

fn send<T: Timestamp>(time: T, delta: Int, outgoing: [Connection<T>], edit agenda: Agenda<T>) {
  claim never panics except [Connection.arrival, add_reasons]
  claim terminates
  claim every s: Size {
    every t: T {
      agenda.pending(s, t) == (old agenda).pending(s, t) + delta * ways(time, outgoing, s, t)
    }
  }

  claim has_only_heard(agenda, old agenda, time, outgoing)

  for connection in outgoing {
    if connection.arrival(time) is some(arrival) { agenda.add(connection.to, arrival, delta) }
  }
}

pub spec fn Frontiers.stage_count(self) -> Int { @reasons.size }

pub spec fn Frontiers.at(self, stage: Int) -> [T] { frontier_of(@reasons, stage) }

// A stage's reasons to expect a time, apart from those that its neighbors' frontiers give it.
pub spec fn Frontiers.own_reasons(self, graph: Graph<T>, stage: Size, time: T) -> Int {
  (if @reasons.get(stage) is some(reasons) { stored(reasons, time) } else { 0 })
    - received(graph, @reasons, stage, time)
}

// Whether these updates leave no stage with fewer than 0 reasons of its own.
pub spec fn Frontiers.can_afford(self, graph: Graph<T>, updates: [Update<T>]) -> Bool {
  every s in 0..@stage_count() {
    every t: T {
      @own_reasons(graph, s, t) + updates.sum(update => update.at(s, t)) >= 0
    }
  }
}

// Whether the stages' own reasons have changed by just these updates, once the agenda's are made.
pub spec fn Frontiers.has_gained(
  self,
  before: Frontiers<T>,
  graph: Graph<T>,
  updates: [Update<T>],
  agenda: Agenda<T>?,
) -> Bool {
  not is_partial_order<T>() or every s in 0..@stage_count() {
    every t: T {
      @own_reasons(graph, s, t) + (if agenda is some(waiting) { waiting.pending(s, t) } else { 0 })
        == before.own_reasons(graph, s, t) + updates.sum(update => update.at(s, t))
    }
  }
}

// Whether every stage but these has the frontier that it had before.
pub spec fn Frontiers.has_only_moved(self, before: Frontiers<T>, moved: Set<Size>) -> Bool {
  (every s in moved { s < @stage_count() }) and every s in 0..@stage_count() {
    if is_partial_order<T>() and not moved.has(s) { has_same_times(@at(s), before.at(s)) }
  }
}
