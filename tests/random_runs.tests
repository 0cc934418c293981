// Runs random batches on random graphs, and compares the tracker with the model after each one.

import progress {
  Change, Graph, NoticeStatus, Refusal, Shortcut, Stage, Tracker, Work, consumed, created,
  reminder_asked, reminder_finished,
}
import random { Rng }
import ./model { Items, Model, Request }
import ./support/drawn { Drawn }
import ./support/graphs { Link, connections_of, graph_of }
import ./support/nested { Nested }
import ./support/pairs { Pair }
import ./support/traced { Traced, TracedStep }

// Every loop has a link that doesn't go to a higher stage, so those always advance time.
fn random_link<T: Drawn>(edit rng: Rng, stage_count: Int) -> Link<T> {
  from = rng.below(stage_count)
  to = rng.below(stage_count)
  steps = if to <= from { T.advancing_steps() } else { T.other_steps() }
  Link { from, to, step: steps[rng.below(steps.size)] }
}

// Some counts are 0, and some are so large that two of them won't fit in an Int.
fn random_count(edit rng: Rng) -> Int {
  match rng.below(16) {
    0 => 0
    1 => Int.max_value() - rng.below(3)
    2..=7 => 2 + rng.below(3)
    else => 1
  }
}

fn random_items<T: Drawn>(edit rng: Rng, stage_count: Int) -> Items<T> {
  Items {
    stage: rng.below(stage_count),
    time: T.draw(edit rng),
    count: random_count(edit rng),
    kind: if rng.below(3) == 0 { :reminder } else { :item },
  }
}

// Most of these follow from held work, either just in time or a little later.
fn random_creation<T: Drawn>(edit rng: Rng, model: Model<T>, stage_count: Int) -> Items<T> {
  items = random_items<T>(edit rng, stage_count)
  if rng.below(8) == 0 { return items }
  arrival = rng.choice(model.all_arrivals(items.stage)) else return items
  Items { ..items, time: arrival.nudged(edit rng) }
}

// Most of these take all that's held at some stage and time.
fn random_consumption<T: Drawn>(edit rng: Rng, model: Model<T>, stage_count: Int) -> Items<T> {
  stray = random_items<T>(edit rng, stage_count)
  items = if rng.below(12) == 0 { stray } else { rng.choice(model.held) else stray }
  Items { ..items, count: if rng.below(4) == 0 { -random_count(edit rng) } else { -items.count } }
}

fn batch_of<T: Drawn>(stages: [Stage], changes: [Items<T>]) -> List<Change<T>> {
  changes.map(Items { stage, time, count, kind } => match kind {
    :item if count >= 0 => created(stages[stage], time, count)
    :item => consumed(stages[stage], time, -count)
    :reminder if count == 1 => reminder_asked(stages[stage], time)
    :reminder if count == -1 => reminder_finished(stages[stage], time)
    :reminder => Change { stage: stages[stage], time, delta: count, kind }
  })
}

// `expected` has no repeats, so `found` can't have any either.
fn is_same<Entry: Equal>(found: [Entry], expected: [Entry]) -> Bool {
  found.size == expected.size and expected.all(one => found.has(one))
}

fn is_same_work<T: Drawn>(found: [Work<T>], expected: [Items<T>]) -> Bool {
  items = found.map(work => Items {
    stage: work.stage.index,
    time: work.time,
    count: work.count,
    kind: work.kind,
  })

  is_same(items, expected)
}

fn check_stage<T: Drawn>(tracker: Tracker<T>, model: Model<T>, stage: Stage, probe: T) {
  frontier = tracker.frontier(stage)
  expect Set.of(frontier) == model.frontier(stage.index) and Set.of(frontier).size == frontier.size
  expect tracker.is_complete(stage, probe) == model.is_complete(stage.index, probe)

  expect is_same_work(tracker.blockers(stage, probe), model.blockers(stage.index, probe))
  holdups = tracker.holdups(stage)
  expect holdups.map(holdup => holdup.time) == frontier
  expect holdups.all(holdup => is_same_work(holdup.work, model.blockers(stage.index, holdup.time)))

  held = model.held.filter(items => items.stage == stage.index and items.kind == :item)
  expect is_same_work(tracker.work_at(stage), held)
  expect held.all(items => tracker.count(stage, items.time) == items.count)
  expect (tracker.count(stage, probe) == 0) == held.all(items => items.time != probe)

  requests = model.requests().filter(request => request.stage == stage.index)
  expect is_same(
    tracker.notices_at(stage),
    requests.map(request => NoticeStatus {
      time: request.time,
      kind: request.kind,
      is_due: model.is_due(request),
    }),
  )
}

// Sets or cancels a watch, often one that's already there or that work is about to pass.
fn change_a_watch<T: Drawn>(edit rng: Rng, edit tracker: Tracker<T>, edit model: Model<T>) {
  stages = tracker.graph.stages()
  Items { stage, time, .. } = random_creation(edit rng, model, stages.size)
  fresh = Request { stage, time, kind: :watch }
  watch = if rng.below(2) == 0 { fresh } else { rng.choice(model.watches) else fresh }
  if rng.below(4) == 0 {
    tracker.cancel_watch(stages[watch.stage], watch.time)
    model.watches.retain(other => other != watch)
  } else {
    tracker.watch(stages[watch.stage], watch.time)
    model.watches.push_unique(watch)
  }
}

fn check_collection<T: Drawn>(edit tracker: Tracker<T>, edit model: Model<T>) {
  found = tracker.collect()
    .map(notice => Request { stage: notice.stage.index, time: notice.time, kind: notice.kind })
  expect is_same(found, model.collect())
}

// Makes a batch again, on connections that only take the times in their stage's frontier before and
// after it. Any other time is wasted work, and a batch could waste it once for each of its changes.
fn check_crossings<T: Drawn>(
  before: Tracker<T>,
  batch: [Change<T>],
  after: Tracker<T>,
  model_before: Model<T>,
) {
  stages = before.graph.stages()
  links = model_before.links.map(Link { from, to, step } => {
    expected = before.frontier(stages[from]) + after.frontier(stages[from])
    Link<Traced<T>> { from, to, step: TracedStep<T> { step, expected } }
  })

  (graph, _) = graph_of(stages.size, links)
  var tracker = Tracker.start(graph, with_traced_times(batch_of(stages, model_before.held)))
  tracker.apply(with_traced_times(batch))
}

fn with_traced_times<T: Drawn>(batch: [Change<T>]) -> List<Change<Traced<T>>> {
  batch.map(Change { stage, time, delta, kind } => Change {
    stage,
    time: Traced { time },
    delta,
    kind,
  })
}

// What's wrong with a change that the model finds at fault, in the words that a refusal has to use.
fn true_cause<T: Drawn>(model: Model<T>, change: Items<T>) -> Text {
  if change.count < 0 {
    match change.kind {
      :item => "consumes more items than there are"
      :reminder => "finishes a reminder that isn't there"
    }
  } else if model.is_complete(change.stage, change.time) {
    "doesn't follow from any work still held"
  } else if model.has_due_reminder(change.stage, change.time) {
    "at the stage and time of a reminder that's due"
  } else {
    "makes a count too large"
  }
}

fn check_batch<T: Drawn>(edit rng: Rng, edit tracker: Tracker<T>, edit model: Model<T>) {
  stages = tracker.graph.stages()
  var changes = List.filled_by(rng.below(4), _ => random_creation(edit rng, model, stages.size))
    + List.filled_by(rng.below(4), _ => random_consumption(edit rng, model, stages.size))
  rng.shuffle(edit changes)
  batch = batch_of(stages, changes)

  before = copy tracker
  model_before = copy model
  if model.apply(changes) is some(refusal) {
    expect tracker.apply(batch) fails refusal
    expect "{refusal}".contains(true_cause(model, changes[refusal.position]))
  } else {
    moved = tracker.apply(batch)
    expect moved.sorted_by(stage => stage.index)
      == stages.filter(stage => Set.of(tracker.frontier(stage)) != Set.of(before.frontier(stage)))
    check_crossings(before, batch, tracker, model_before)
  }

  for stage in stages {
    check_stage(tracker, model, stage, T.draw(edit rng).nudged(edit rng).nudged(edit rng))

    // No time that was complete has been opened again.
    expect tracker.frontier(stage).all(time => not before.is_complete(stage, time))

    // Nothing that was due has gone back to waiting.
    statuses = tracker.notices_at(stage)
    expect before.notices_at(stage)
      .all(was => not was.is_due or not statuses.has(NoticeStatus { ..was, is_due: false }))
  }

  // Reminders never just wait for each other.
  if not model.held.is_empty() and model.held.all(items => items.kind == :reminder) {
    expect stages
      .flat_map(stage => tracker.notices_at(stage))
      .any(status => status.kind == :reminder and status.is_due)
  }
}

// A loop through the new stage and others has one of its links in and one out. So either all those
// in advance time, or all those out do.
fn random_new_links<T: Drawn>(edit rng: Rng, added: Int) -> List<Link<T>> {
  advances_in = rng.below(2) == 0
  List.filled_by(rng.below(5), _ => {
    other = rng.below(added + 1)
    is_in = rng.below(2) == 0
    must_advance = other == added or is_in == advances_in
    steps = if must_advance { T.advancing_steps() } else { T.other_steps() }
    (from, to) = if is_in { (other, added) } else { (added, other) }
    Link { from, to, step: steps[rng.below(steps.size)] }
  })
}

// Whether work that came by the new stage could reach an old one at just a time in its frontier.
fn has_tie<T: Drawn>(model: Model<T>, added: Int, links: [Link<T>]) -> Bool {
  times = Model { ..model, links: model.links + links }.frontier(added)
  links.any(
    link => link.from == added and times.any(time => {
      time.advance(link.step) is some(arrival) and model.frontier(link.to).has(arrival)
    })
  )
}

fn check_addition<T: Drawn>(edit rng: Rng, edit tracker: Tracker<T>, edit model: Model<T>) {
  stages = tracker.graph.stages()
  added = stages.size

  // A tie is on the edge of being a shortcut, and would be rare in a single draw.
  draws = List.filled_by(1 + rng.below(2) * 40, _ => random_new_links<T>(edit rng, added))
  links = draws.first_where(draw => has_tie(model, added, draw)) else draws[0]
  connections = connections_of(stages, links)

  if model.add_stage(added, links) {
    expect tracker.add_stage("{added}", connections).index == added
    expect tracker.graph.stages().size == added + 1
  } else {
    // The failure names the first connection out that would do harm with no help from the others.
    inward = links.filter(link => link.to == added)
    position = links.find_where(link => {
      var trial = copy model
      not trial.add_stage(added, inward + [link])
    }) else panic("some connection is at fault")

    stage = stages[links[position].to]
    expect tracker.add_stage("refused", connections) fails Shortcut { position, stage }
    expect tracker.graph.stages() == stages
  }

  for stage in tracker.graph.stages() {
    expect tracker.graph.name_of(stage) == "{stage.index}"
    check_stage(tracker, model, stage, T.draw(edit rng).nudged(edit rng))
  }
}

// Draws first batches until one is taken.
fn random_start<T: Drawn>(edit rng: Rng, graph: Graph<T>, edit model: Model<T>) -> Tracker<T> {
  stages = graph.stages()
  loop {
    var changes = List.filled_by(1 + rng.below(8), _ => random_items<T>(edit rng, stages.size))
    if rng.below(4) == 0 {
      changes.push(random_consumption(edit rng, Model { ..model, held: changes }, stages.size))
      rng.shuffle(edit changes)
    }

    batch = batch_of(stages, changes)
    refusal = model.change_counts(changes) else return Tracker.start(graph, batch)
    expect Tracker.start(graph, batch) fails Refusal {
      position: refusal.position,
      reason: refusal.reason,
    }
  }
}

fn check_run<T: Drawn>(seed: u64, adds_stages: Bool) {
  var rng = random.new(seed)
  stage_count = 1 + rng.below(6)
  links = List.filled_by(rng.below(12), _ => random_link<T>(edit rng, stage_count))
  (graph, stages) = graph_of(stage_count, links)

  var model = Model { links }
  var tracker = random_start(edit rng, graph, edit model)
  for _ in 0..25 {
    if adds_stages and tracker.graph.stages().size < stages.size + 4 and rng.below(3) == 0 {
      check_addition(edit rng, edit tracker, edit model)
    }

    for _ in 0..rng.below(5) { change_a_watch(edit rng, edit tracker, edit model) }
    if rng.below(2) == 0 { check_collection(edit tracker, edit model) }
    check_batch(edit rng, edit tracker, edit model)
  }

  // When the last work goes, nothing is left circling in a loop.
  last = model.held.map(items => Items { ..items, count: -items.count })
  expect model.apply(last) is none
  tracker.apply(batch_of(tracker.graph.stages(), last))
  expect tracker.graph.stages().all(stage => tracker.frontier(stage).is_empty())
  check_collection(edit tracker, edit model)
}

type Order = pairs | ints | nested_loops

fn check_order(order: Order, seed: u64, adds_stages: Bool = false) {
  match order {
    :pairs => check_run<Pair>(seed, adds_stages)
    :ints => check_run<Int>(seed, adds_stages)
    :nested_loops => check_run<Nested>(seed, adds_stages)
  }
}

test "the tracker agrees with a search of every path" (seed: u64) {
  for order in Order.all { check_order(order, seed) }
}

// A quick test run only generates a few seeds.
test "the tracker agrees with a search of every path, for the first 200 seeds" {
  order = each(Order.all)
  for seed in 0..200 { check_order(order, u64(seed)) }
}

test "the tracker agrees with a search of every path as stages are added" (seed: u64) {
  for order in Order.all { check_order(order, seed, adds_stages: true) }
}

test "the tracker agrees with a search of every path as stages are added, for the first 100 seeds" {
  order = each(Order.all)
  for seed in 0..100 { check_order(order, u64(seed), adds_stages: true) }
}
