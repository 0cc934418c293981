// Works out which suspects could reach a stage at or before one deadline.
//
// The frontiers can't say, since they hide all but the earliest work, and a step can't be run
// backward. So this searches forward from each item. What one search learns often settles the
// next: if a time at some stage is soon enough then so is each earlier one, and if it's too late
// then so is each later one.

part proofs/search

import random
import ./agenda { Agenda, add_reasons }
import ./counts { Work }
import ./detours { Detours }
import ./graph { Connection, Graph }
import ./paths { Place }
import ./question { Question, open_work_stays_open }
import ./timestamp { Timestamp }
import ./walk { Walk, are_connected, explore, is_ahead_of }

pub type Search<T: Timestamp> {
  deadline: T,
  bounds: Map<Size, Bounds<T>>,  // This has just the stages that work could pass through.
  detours: Detours,
  pub readonly visits: Int,  // How many stages the suspects' own searches have visited in all.
  pub readonly question: ProofOnly<Question<T>>,
}
  claim @deadline == @question.goal.time
  claim every stage, _ in @bounds { stage < @question.graph.outgoing.size }
  claim if @question.is_fair() { agrees_with(@question, @bounds) }

// What's known about work at one stage: the latest times that are soon enough, and the earliest
// that are too late.
type Bounds<T: Timestamp> { soon_enough: List<T> = [], too_late: List<T> = [] }

pub fn Search.new(
  stages: [Size],
  target: Size,
  deadline: T,
  take question: ProofOnly<Question<T>>,
) -> Search<T> {
  proved require question.goal == Place { stage: target, time: deadline }
  proved require question.stays_in(stages)
  proved require stages.has(target)
    and every stage in stages { stage < question.graph.outgoing.size }
  claim never panics
  claim identical(result.question, old question)

  var bounds = Map.of(stages, stage => (stage, Bounds<T> {}))
  bounds[target].soon_enough.push(deadline)
  proof paths.reaches_by_staying(question.graph, question.goal, question.goal)
  Search { deadline, bounds, detours: Detours.new(), visits: 0, question }
}

// Says for each suspect whether it could arrive in time.
pub fn Search.judge(edit self, graph: Graph<T>, suspects: [Work<T>]) -> List<Bool> {
  spec question = old @question

  proved require identical(graph, question.graph) and question.are_suspects(suspects)
  claim never panics except [Connection.arrival, Agenda.next, add_reasons, "deep recursion"]
  claim question.are_answers(suspects, result)

  // In rising order, each of a stage's items would be later than all that are known to be soon
  // enough, and need a search of its own. In a shuffled order, few of them do.
  var order = List.filled_by(suspects.size, index => index), rng = random.new(0)
  rng.shuffle(edit order)

  var is_blocker = List.filled(suspects.size, false)
  for done, index in order {
    invariant every i in order[..done] {
      0 <= i < suspects.size
        and question.is_answer(suspects[i].stage.index, suspects[i].time, is_blocker[i])
    }

    Work { stage, time, .. } = suspects[index]
    is_blocker[index] = @is_in_time(graph, stage.index, time)
  }

  is_blocker
}

fn Search.is_in_time(edit self, graph: Graph<T>, stage: Size, time: T) -> Bool {
  spec question = old @question

  proved require identical(graph, question.graph)
  proved require if question.is_fair() { question.is_open(stage, time) }
  claim never panics except [Connection.arrival, Agenda.next, add_reasons, "deep recursion"]
  claim identical(@question, question)
  claim question.is_answer(stage, time, result)

  if @verdict(stage, time) is some(known) { return known }
  walk = @learn_from(graph, stage, time)
  @visits = @visits.saturating_add(walk.visited.size)
  @look_into(graph, @detours_of(walk))
  walk.end is not none
}

// Searches from those of a suspect's detours that deserve it, just to learn about them.
fn Search.look_into(edit self, graph: Graph<T>, take places: List<(Size, T)>) {
  spec question = old @question

  proved require identical(graph, question.graph) and question.are_open(places)
  claim never panics except [Connection.arrival, Agenda.next, add_reasons, "deep recursion"]
  claim identical(@question, question)

  @detours.earn(graph, edit places)
  for (stage, time) in places {
    if @detours.deserves_search(stage) and @verdict(stage, time) is none {
      walk = @learn_from(graph, stage, time)
      @detours.spend(graph, @detours_of(walk))
    }
  }
}

// Returns none if it will take a search to tell whether work at this stage and time is soon enough.
fn Search.verdict(self, stage: Size, time: T) -> Bool? {
  claim result is not none or @bounds.has(stage)
  claim if @question.is_fair() {
    match result {
      some(true) => @question.is_in_time(stage, time)
      some(false) => not (@question.is_open(stage, time) and @question.is_in_time(stage, time))
      none => not Place { stage, time }.meets(@question.goal)
    }
  }

  proof if @question.is_fair() {
    paths.earlier_reaches_too(@question.graph, @question.goal)
    paths.later_than_goal_is_too_late(@question.graph, @question.goal)
  }

  bounds = @bounds.get(stage) else return false
  if not time.is_at_or_before(@deadline) { return false }
  if bounds.soon_enough.any(known => time.is_at_or_before(known)) { return true }
  if bounds.too_late.any(known => known.is_at_or_before(time)) { return false }
  none
}

// Follows work from a place that has no verdict, and notes what that shows. The walk has an end if
// the work is soon enough.
fn Search.learn_from(edit self, graph: Graph<T>, start: Size, start_time: T) -> Walk<T> {
  spec question = old @question
  spec origin = Place { stage: start, time: start_time }

  proved require identical(graph, question.graph) and @verdict(start, start_time) is none
  proved require if question.is_fair() { question.is_open(start, start_time) }
  claim never panics except [Connection.arrival, Agenda.next, add_reasons, "deep recursion"]
  claim identical(@question, question)
  claim question.is_answer(start, start_time, result.end is not none)
  claim has_open_visits(question, result)

  proof open_work_stays_open(question, origin)
  walk = explore(graph, start, start_time, _ => true, (stage, time) => @verdict(stage, time))
  proof visits_are_open(question, origin, walk)
  if walk.end is some(end) {
    proof paths.reaches_by_way_of_any(graph, Place { stage: end.0, time: end.1 }, question.goal)
    @learn_path(walk.came_from, end)
  } else {
    prove if question.is_fair() { not walk.has_passed(question.goal.stage, question.goal.time) }
    prove if question.is_fair() { not question.is_in_time(start, start_time) }
    prove every stage, times in walk.visited {
      every time in times { walk.has_visited(stage, time) }
    }

    @learn_too_late(walk.visited)
  }

  walk
}

// Returns the places that a walk visited and learned nothing about.
fn Search.detours_of(self, walk: Walk<T>) -> List<(Size, T)> {
  claim every place in result { @bounds.has(place.0) and walk.has_visited(place.0, place.1) }

  // A walk that ran out of places has shown that they're all too late.
  if walk.end is none { return [] }

  var places = List<(Size, T)>()
  for stage, times in walk.visited {
    for time in times {
      if @verdict(stage, time) is none { places.push((stage, time)) }
    }
  }

  places
}

// Notes that each place on the way to `end` was soon enough.
fn Search.learn_path(edit self, came_from: Map<(Size, T), (Size, T)>, end: (Size, T)) {
  spec question = old @question

  proved require are_connected(question.graph, came_from)
  proved require if question.is_fair() { question.is_in_time(end.0, end.1) }
  proved require @bounds.has(end.0) and every _, source in came_from { @bounds.has(source.0) }
  claim never panics
  claim identical(@question, question)

  var place = copy end
  loop {
    invariant @bounds.has(place.0) and has_same_stages(@bounds, old @bounds)
    invariant if question.is_fair() {
      question.is_in_time(place.0, place.1) and agrees_with(question, @bounds)
    }

    @bounds[place.0].learn_soon_enough(place.1)
    source = came_from.get(place) else return
    proof paths.reaches_by_way_of(
      question.graph,
      Place { stage: source.0, time: source.1 },
      Place { stage: place.0, time: place.1 },
      question.goal,
    )
    place = source
  }
}

fn Search.learn_too_late(edit self, visited: Map<Size, List<T>>) {
  spec question = old @question

  proved require every stage, times in visited {
    every time in times {
      @bounds.has(stage) and not (question.is_fair() and question.is_in_time(stage, time))
    }
  }

  claim never panics
  claim identical(@question, question)

  for stage, times in visited {
    invariant has_same_stages(@bounds, old @bounds)
    invariant if question.is_fair() { agrees_with(question, @bounds) }

    for time in times {
      invariant has_same_stages(@bounds, old @bounds)
      invariant if question.is_fair() { agrees_with(question, @bounds) }

      @bounds[stage].learn_too_late(time)
    }
  }
}

fn Bounds.learn_soon_enough(edit self, time: T) {
  claim @too_late == old @too_late and @soon_enough.has(time)
  claim every known in @soon_enough { known == time or (old @soon_enough).has(known) }
  claim every known in old @soon_enough { known.is_at_or_before(time) or @soon_enough.has(known) }

  @soon_enough.retain(known => not known.is_at_or_before(time))
  @soon_enough.push(time)
}

fn Bounds.learn_too_late(edit self, time: T) {
  claim @soon_enough == old @soon_enough
  claim every known in @too_late { known == time or (old @too_late).has(known) }

  @too_late.retain(known => not time.is_at_or_before(known))
  @too_late.push(time)
}
