// Finds the work that could reach a stage at or before a deadline.
//
// The frontiers can't say, since they hide all but the earliest work, and a step can't be run
// backward. So this searches forward from each item. What one search learns often settles the
// next: if a time at some stage is soon enough then so is each earlier one, and if it's too late
// then so is each later one.
//
// A search that succeeds only learns about the way that it took. Its other visits are detours,
// which the next search may make again, as when all of a circuit's gates drive a bus. So a detour
// that recurs gets a search of its own.

part proofs/blame

import random
import ./agenda { Agenda, add_reasons }
import ./counts { Work, WorkKind, has_no_repeats, is_listed }
import ./forecast { Forecast, keeps_to }
import ./frontiers { Frontiers }
import ./graph { Connection, Graph, connects }
import ./held { Held }
import ./paths {
  Place, Route, brings_work, could_arrive, could_reach, gets_to, is_path, leads, never_turns_back,
  preserves_order,
}
import ./question { Question, in_time_means_open, open_work_stays_open }
import ./timestamp { Timestamp, is_partial_order }
import ./upstream { open_stages_before, open_stages_for_any }
import ./walk { Walk, are_connected, explore, is_ahead_of }

// One of the times in a stage's frontier, and the work that could arrive there at that time.
pub data Holdup<T: Timestamp> { time: T, work: List<Work<T>> }

// The blockers for one deadline, and how many stages the items' searches visited in all.
pub data Blame<T: Timestamp> { work: List<Work<T>>, visits: Int }

// What's known about work at one stage: the latest times that are soon enough, and the earliest
// that are too late.
type Bounds<T: Timestamp> { soon_enough: List<T> = [], too_late: List<T> = [] }

// `bounds` has just the stages that work could pass through on its way.
type Search<T: Timestamp> {
  deadline: T,
  bounds: Map<Size, Bounds<T>>,
  question: ProofOnly<Question<T>>,
}
  claim @deadline == @question.goal.time
  claim every stage, _ in @bounds { stage < @question.graph.outgoing.size }
  claim if @question.is_fair() { agrees_with(@question, @bounds) }

// What one search found out, how many stages it visited, and the places that it visited and learned
// nothing about.
type Finding<T: Timestamp> { is_in_time: Bool, visits: Size = 0, detours: List<(Size, T)> = [] }

// The detours that a call's searches have made.
type Detours {
  stages: Set<Size> = Set(),
  rng: random.Rng = random.new(0),

  // The connections that the items' searches have followed on detours, less twice those that the
  // extra searches have. Those stop when it runs out, so they add about half to the waste at most.
  // It's only an estimate of effort, so it may saturate.
  credit: Int = 0,
}

pub fn blockers<T: Timestamp>(
  graph: Graph<T>,
  held: Held<T>,
  frontiers: Frontiers<T>,
  target: Size,
  deadline: T,
) -> Blame<T> {
  spec goal = Place { stage: target, time: deadline }
  spec question = Question { graph, frontiers, goal }

  proved require if question.is_fair() { question.expects(held) }
  proved require target < graph.outgoing.size
  proved require held.has_stages(graph.outgoing.size)
    and frontiers.stage_count() == graph.outgoing.size
  claim never panics except [Connection.arrival, Agenda.next, add_reasons, "deep recursion"]
  claim if question.is_fair() { are_blockers(graph, held, goal, result.work) }

  proof in_time_means_open(question)
  if not frontiers.covers(target, deadline) { return Blame { work: [], visits: 0 } }
  stages = open_stages_before(graph, frontiers, target, deadline)
  var search = Search.new(stages, target, deadline, proof_only(question))
  suspects = held.work_in(stages)
  (is_blocker, visits) = search.judge(graph, suspects)

  spec all = suspects
  found = marked(suspects, is_blocker)
  proof marked_are_blockers(question, held, stages, all, is_blocker, found)
  Blame { work: found, visits }
}

// Returns each time in the target's frontier, with its blockers.
//
// Items that can't be compared teach a search nothing about each other, and then each deadline
// searches from them all again. So once that has cost as much as a forecast of every item would,
// the other deadlines use one.
pub fn holdups<T: Timestamp>(
  graph: Graph<T>,
  held: Held<T>,
  frontiers: Frontiers<T>,
  target: Size,
) -> List<Holdup<T>> {
  proved require every goal: Place<T> {
    question = Question { graph, frontiers, goal }
    if question.is_fair() { question.expects(held) }
  }

  proved require target < graph.outgoing.size
  proved require held.has_stages(graph.outgoing.size)
    and frontiers.stage_count() == graph.outgoing.size
  claim never panics except [Connection.arrival, Agenda.next, add_reasons, "deep recursion"]
  claim result.map(holdup => holdup.time) == frontiers.at(target)
  claim every holdup in result { explains(graph, held, frontiers, target, holdup) }

  // The first deadline always gets a search, so a frontier of one time costs no more than that.
  deadlines = frontiers.earliest(target)
  stages = open_stages_for_any(graph, frontiers, target, deadlines[min(1, deadlines.size)..])
  var visits_left = i128(stages.size) * held.work_in(stages.keys()).size
  var forecast = Forecast.new(graph, stages, target), found = List<Holdup<T>>()
  for done, time in deadlines {
    invariant found.map(holdup => holdup.time) == deadlines[..done]

    if visits_left >= 0 {
      Blame { work, visits } = take blockers(graph, held, frontiers, target, time)
      visits_left -= visits
      found.push(Holdup { time, work })
    } else {
      work = forecast_blockers(graph, held, frontiers, edit forecast, time)
      found.push(Holdup { time, work })
    }
  }

  found
}

// Returns the same list as `blockers`, in the same order.
fn forecast_blockers<T: Timestamp>(
  graph: Graph<T>,
  held: Held<T>,
  frontiers: Frontiers<T>,
  edit forecast: Forecast<T>,
  deadline: T,
) -> List<Work<T>> {
  spec goal = Place { stage: old forecast.target, time: deadline }
  spec question = Question { graph, frontiers, goal }

  proved require identical(graph, forecast.graph) and question.stays_in(forecast.stages.keys())
  proved require if question.is_fair() { question.expects(held) }
  proved require forecast.target < graph.outgoing.size
  proved require held.has_stages(graph.outgoing.size)
    and frontiers.stage_count() == graph.outgoing.size
  claim never panics except [Connection.arrival, Agenda.next, add_reasons, "deep recursion"]
  claim forecast.is_like(old forecast)
  claim if question.is_fair() { are_blockers(graph, held, goal, result) }

  stages = open_stages_before(graph, frontiers, forecast.target, deadline)
  suspects = held.work_in(stages)

  var is_blocker = List<Bool>()
  for done, Work { stage, time, .. } in suspects {
    invariant forecast.is_like(old forecast) and is_blocker.size == done
    invariant every i in 0..done {
      question.is_answer(suspects[i].stage.index, suspects[i].time, is_blocker[i])
    }

    proof open_work_keeps_to(question, forecast.stages, Place { stage: stage.index, time })
    is_blocker.push(
      time.is_at_or_before(deadline) and forecast.is_in_time(graph, stage.index, time, deadline)
    )
  }

  spec all = suspects
  found = marked(suspects, is_blocker)
  proof marked_are_blockers(question, held, stages, all, is_blocker, found)
  found
}

fn marked<T: Timestamp>(take suspects: List<Work<T>>, marks: [Bool]) -> List<Work<T>> {
  proved require marks.size == suspects.size
  claim are_marked(old suspects, marks, result)

  var found = List<Work<T>>()
  for index, work in take suspects {
    if marks[index] { found.push(work) }
  }

  found
}

fn Search.new(
  stages: [Size],
  target: Size,
  deadline: T,
  take question: ProofOnly<Question<T>>,
) -> Search<T> {
  proved require question.goal == Place { stage: target, time: deadline }
  proved require question.stays_in(stages)
  proved require stages.has(target)
    and every stage in stages { stage < question.graph.outgoing.size }
  claim never panics
  claim identical(result.question, old question)

  var bounds = Map.of(stages, stage => (stage, Bounds<T> {}))
  bounds[target].soon_enough.push(deadline)
  proof paths.reaches_by_staying(question.graph, question.goal, question.goal)
  Search { deadline, bounds, question }
}

// Says for each suspect whether it could arrive in time. It also counts their searches' visits.
fn Search.judge(edit self, graph: Graph<T>, suspects: [Work<T>]) -> (List<Bool>, Int) {
  spec question = old @question

  proved require identical(graph, question.graph)
  proved require every work in suspects {
    if question.is_fair() { question.is_open(work.stage.index, work.time) }
  }

  claim never panics except [Connection.arrival, Agenda.next, add_reasons, "deep recursion"]
  claim result.0.size == suspects.size
  claim every i, work in suspects { question.is_answer(work.stage.index, work.time, result.0[i]) }

  // In rising order, each of a stage's items would be later than all that are known to be soon
  // enough, and need a search of its own. In a shuffled order, few of them do.
  var order = List.filled_by(suspects.size, index => index), rng = random.new(0)
  rng.shuffle(edit order)

  var is_blocker = List.filled(suspects.size, false), detours = Detours {}, visits = 0
  for done, index in order {
    invariant every i in order[..done] {
      0 <= i < suspects.size
        and question.is_answer(suspects[i].stage.index, suspects[i].time, is_blocker[i])
    }

    Work { stage, time, .. } = suspects[index]
    finding = @explore(graph, stage.index, time)
    is_blocker[index] = finding.is_in_time
    visits = visits.saturating_add(finding.visits)
    @look_into(graph, take finding.detours, edit detours)
  }

  (is_blocker, visits)
}

// Searches from those of an item's detours whose stages have had one before, just to learn about
// them.
fn Search.look_into(
  edit self,
  graph: Graph<T>,
  take places: List<(Size, T)>,
  edit detours: Detours,
) {
  spec question = old @question

  proved require identical(graph, question.graph) and question.are_open(places)
  claim never panics except [Connection.arrival, Agenda.next, add_reasons, "deep recursion"]
  claim identical(@question, question)

  detours.credit = detours.credit.saturating_add(cost_of(graph, places))

  // In a fixed order, the way to a bus could use up the credit each time, before the bus's turn.
  detours.rng.shuffle(edit places)
  for (stage, time) in places {
    if not detours.stages.add(stage) and detours.credit > 0 {
      further = @explore(graph, stage, time).detours
      detours.credit -= cost_of(graph, further).saturating_mul(2)
    }
  }
}

// Returns the number of connections that visits to these places follow.
fn cost_of<T: Timestamp>(graph: Graph<T>, places: [(Size, T)]) -> Int {
  proved require every place in places { place.0 < graph.outgoing.size }
  claim result >= 0

  var cost = 0
  for (stage, _) in places { cost = cost.saturating_add(graph.outgoing[stage].size) }
  cost
}

// Returns none if it will take a search to tell whether work at this stage and time is soon enough.
fn Search.verdict(self, stage: Size, time: T) -> Bool? {
  claim result is not none or @bounds.has(stage)
  claim if @question.is_fair() {
    match result {
      some(true) => @question.is_in_time(stage, time)
      some(false) => not (@question.is_open(stage, time) and @question.is_in_time(stage, time))
      none => not Place { stage, time }.meets(@question.goal)
    }
  }

  proof if @question.is_fair() {
    paths.earlier_reaches_too(@question.graph, @question.goal)
    paths.later_than_goal_is_too_late(@question.graph, @question.goal)
  }

  bounds = @bounds.get(stage) else return false
  if not time.is_at_or_before(@deadline) { return false }
  if bounds.soon_enough.any(known => time.is_at_or_before(known)) { return true }
  if bounds.too_late.any(known => known.is_at_or_before(time)) { return false }
  none
}

// Follows work from one stage and time, earliest arrivals first, until it's known to be soon enough
// or has nowhere new to go.
fn Search.explore(edit self, graph: Graph<T>, start: Size, start_time: T) -> Finding<T> {
  spec question = old @question
  spec origin = Place { stage: start, time: start_time }

  proved require identical(graph, question.graph)
  proved require if question.is_fair() { question.is_open(start, start_time) }
  claim never panics except [Connection.arrival, Agenda.next, add_reasons, "deep recursion"]
  claim identical(@question, question)
  claim question.is_answer(start, start_time, result.is_in_time)
  claim question.are_open(result.detours)

  if @verdict(start, start_time) is some(is_in_time) { return Finding { is_in_time } }

  proof open_work_stays_open(question, origin)
  walk = explore(graph, start, start_time, _ => true, (stage, time) => @verdict(stage, time))
  prove every stage, times in walk.visited {
    every time in times { walk.has_visited(stage, time) }
  }

  if walk.end is some(end) {
    proof paths.reaches_by_way_of_any(graph, Place { stage: end.0, time: end.1 }, question.goal)
    proof visits_are_open(question, origin, walk)
    @learn_path(walk.came_from, end)
    return Finding {
      is_in_time: true,
      visits: walk.visited.size,
      detours: @undecided(walk.visited),
    }
  }

  prove if question.is_fair() { not walk.has_passed(question.goal.stage, question.goal.time) }
  prove if question.is_fair() { not question.is_in_time(start, start_time) }
  @learn_too_late(walk.visited)
  Finding { is_in_time: false, visits: walk.visited.size }
}

// Returns the places that it would still take a search to tell about.
fn Search.undecided(self, visited: Map<Size, List<T>>) -> List<(Size, T)> {
  claim every place in result {
    @bounds.has(place.0) and visited.get(place.0) is some(times) and times.has(place.1)
  }

  var places = List<(Size, T)>()
  for stage, times in visited {
    for time in times {
      if @verdict(stage, time) is none { places.push((stage, time)) }
    }
  }

  places
}

// Notes that each place on the way to `end` was soon enough.
fn Search.learn_path(edit self, came_from: Map<(Size, T), (Size, T)>, end: (Size, T)) {
  spec question = old @question

  proved require are_connected(question.graph, came_from)
  proved require if question.is_fair() { question.is_in_time(end.0, end.1) }
  proved require @bounds.has(end.0) and every _, source in came_from { @bounds.has(source.0) }
  claim never panics
  claim identical(@question, question)

  var place = copy end
  loop {
    invariant @bounds.has(place.0) and has_same_stages(@bounds, old @bounds)
    invariant if question.is_fair() {
      question.is_in_time(place.0, place.1) and agrees_with(question, @bounds)
    }

    @bounds[place.0].learn_soon_enough(place.1)
    source = came_from.get(place) else return
    proof paths.reaches_by_way_of(
      question.graph,
      Place { stage: source.0, time: source.1 },
      Place { stage: place.0, time: place.1 },
      question.goal,
    )
    place = source
  }
}

fn Search.learn_too_late(edit self, visited: Map<Size, List<T>>) {
  spec question = old @question

  proved require every stage, times in visited {
    every time in times {
      @bounds.has(stage) and not (question.is_fair() and question.is_in_time(stage, time))
    }
  }

  claim never panics
  claim identical(@question, question)

  for stage, times in visited {
    invariant has_same_stages(@bounds, old @bounds)
    invariant if question.is_fair() { agrees_with(question, @bounds) }

    for time in times {
      invariant has_same_stages(@bounds, old @bounds)
      invariant if question.is_fair() { agrees_with(question, @bounds) }

      @bounds[stage].learn_too_late(time)
    }
  }
}

fn Bounds.learn_soon_enough(edit self, time: T) {
  claim @too_late == old @too_late and @soon_enough.has(time)
  claim every known in @soon_enough { known == time or (old @soon_enough).has(known) }
  claim every known in old @soon_enough { known.is_at_or_before(time) or @soon_enough.has(known) }

  @soon_enough.retain(known => not known.is_at_or_before(time))
  @soon_enough.push(time)
}

fn Bounds.learn_too_late(edit self, time: T) {
  claim @soon_enough == old @soon_enough
  claim every known in @too_late { known == time or (old @too_late).has(known) }

  @too_late.retain(known => not time.is_at_or_before(known))
  @too_late.push(time)
}

// Whether this lists all the outstanding work that could reach the goal, once, and nothing else.
pub spec fn are_blockers<T: Timestamp>(
  graph: Graph<T>,
  held: Held<T>,
  goal: Place<T>,
  list: [Work<T>],
) -> Bool {
  held.are_held(list) and every stage: Size {
    every time: T {
      every kind: WorkKind {
        is_listed(list, kind, stage, time)
          == (held.at(kind, stage, time) > 0 and could_reach(graph, Place { stage, time }, goal))
      }
    }
  }
}

// Whether the holdup lists just the blockers for its time, if the search's assumptions hold.
pub spec fn explains<T: Timestamp>(
  graph: Graph<T>,
  held: Held<T>,
  frontiers: Frontiers<T>,
  target: Size,
  holdup: Holdup<T>,
) -> Bool {
  goal = Place { stage: target, time: holdup.time }
  not Question { graph, frontiers, goal }.is_fair() or are_blockers(graph, held, goal, holdup.work)
}
