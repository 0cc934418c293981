// Runs random batches on random graphs, and compares the tracker with the model after each one.

import progress { Change, Graph, Stage, Tracker, Work, consumed, created }
import random { Rng }
import ./model { Item, Link, Model }
import ./pairs { Move, Pair, pair }

// Every loop has a link that doesn't go to a higher stage, so those always advance time.
fn random_link(edit rng: Rng, stage_count: Int) -> Link {
  from = rng.below(stage_count)
  to = rng.below(stage_count)
  steps: List<Move> = if to <= from {
    [:add(0, 1), :add(1, 0), :add(1, 2)]
  } else {
    [:add(0, 0), :add(0, 0), :add(0, 1), :add(2, 0), :raise_y(3), :only_x_below(3), :level]
  }

  Link { from, to, step: steps[rng.below(steps.size)] }
}

fn random_item(edit rng: Rng, stage_count: Int) -> Item {
  Item { stage: rng.below(stage_count), time: pair(rng.below(5), rng.below(5)) }
}

// Most of these follow from held work, either just in time or a little later.
fn random_new_item(edit rng: Rng, model: Model, stage_count: Int) -> Item {
  item = random_item(edit rng, stage_count)
  if rng.below(8) == 0 { return item }
  arrival = rng.choice(model.all_arrivals(item.stage)) else return item
  Item { ..item, time: pair(arrival.x + rng.below(3) / 2, arrival.y + rng.below(3) / 2) }
}

fn random_old_item(edit rng: Rng, model: Model, stage_count: Int) -> Item {
  item = random_item(edit rng, stage_count)
  if rng.below(12) == 0 { item } else { rng.choice(model.items) else item }
}

fn batch_of(stages: [Stage], new_items: [Item], old_items: [Item]) -> List<Change<Pair>> {
  new_items.map(item => created(stages[item.stage], item.time))
    + old_items.map(item => consumed(stages[item.stage], item.time))
}

fn is_same_work(found: [Work<Pair>], expected: [Item]) -> Bool {
  items = found.flat_map(work => List.filled(work.count, Item {
    stage: work.stage.index,
    time: work.time,
  }))

  in_order(items) == in_order(expected)
}

fn in_order(items: [Item]) -> List<Item> {
  items.sorted_by(item => (item.stage, item.time.x, item.time.y))
}

fn check_stage(tracker: Tracker<Pair>, model: Model, stage: Stage, probe: Pair) {
  frontier = tracker.frontier(stage)
  expect Set.of(frontier) == model.frontier(stage.index) and Set.of(frontier).size == frontier.size
  expect tracker.is_complete(stage, probe) == model.is_complete(stage.index, probe)

  expect is_same_work(tracker.blockers(stage, probe), model.blockers(stage.index, probe))
  holdups = tracker.holdups(stage)
  expect holdups.map(holdup => holdup.time) == frontier
  expect holdups.all(holdup => is_same_work(holdup.work, model.blockers(stage.index, holdup.time)))

  held = model.items.filter(item => item.stage == stage.index)
  expect tracker.count(stage, probe) == held.count(item => item.time == probe)
  expect tracker.work_at(stage).sum(work => work.count) == held.size
  for work in tracker.work_at(stage) {
    expect work.count > 0 and work.count == held.count(item => item.time == work.time)
  }
}

fn check_batch(edit rng: Rng, edit tracker: Tracker<Pair>, edit model: Model) {
  stages = tracker.graph.stages()
  new_items = List.filled_by(rng.below(4), _ => random_new_item(edit rng, model, stages.size))
  old_items = List.filled_by(rng.below(4), _ => random_old_item(edit rng, model, stages.size))
  var batch = batch_of(stages, new_items, old_items)
  rng.shuffle(edit batch)

  before = copy tracker
  if model.apply(new_items, old_items) {
    moved = tracker.apply(batch)
    expect moved.sorted_by(stage => stage.index)
      == stages.filter(stage => Set.of(tracker.frontier(stage)) != Set.of(before.frontier(stage)))
  } else {
    expect tracker.apply(batch) fails _
  }

  for stage in stages {
    check_stage(tracker, model, stage, pair(rng.below(7), rng.below(7)))

    // No time that was complete has been opened again.
    expect tracker.frontier(stage).all(time => not before.is_complete(stage, time))
  }
}

fn check_run(seed: u64) {
  var rng = random.new(seed), graph = Graph<Pair>.new()
  stages = List.filled_by(1 + rng.below(6), index => graph.add_stage("{index}"))
  links = List.filled_by(rng.below(12), _ => random_link(edit rng, stages.size))
  for link in links { graph.connect(stages[link.from], stages[link.to], link.step) }

  var model = Model {
    links,
    items: List.filled_by(1 + rng.below(8), _ => random_item(edit rng, stages.size)),
  }

  var tracker = Tracker.start(graph, batch_of(stages, model.items, []))
  for _ in 0..25 { check_batch(edit rng, edit tracker, edit model) }

  // When the last work goes, nothing is left circling in a loop.
  tracker.apply(batch_of(stages, [], model.items))
  expect stages.all(stage => tracker.frontier(stage).is_empty())
}

test "the tracker agrees with a search of every path" (seed: u64) { check_run(seed) }

// A quick test run only generates a few seeds.
test "it also does for the first 200 seeds" {
  for seed in 0..200 { check_run(u64(seed)) }
}
