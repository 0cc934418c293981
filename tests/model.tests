// The spec, as plainly as it can be written. It keeps a list of the work, and searches every path
// from it to answer each question. It calls none of the package's code, apart from Int's two
// Timestamp functions.

import progress { NoticeKind, Refusal, Timestamp, WorkKind }
import ./support/graphs { Link }

// Some items at one stage and time, or a reminder. In a batch, a negative count stands for
// consuming them, or finishing it.
pub data Items<T: Timestamp> { stage: Int, time: T, count: Int, kind: WorkKind = :item }

// A reminder or a watch.
pub data Request<T: Timestamp> { stage: Int, time: T, kind: NoticeKind }

// `held` has one entry for each stage and time that has any items, and one for each reminder.
pub data Model<T: Timestamp> {
  links: List<Link<T>>,
  held: List<Items<T>> = [],
  watches: List<Request<T>> = [],
  handed_over: List<Request<T>> = [],
}

// The times at which work could arrive at a stage. A path that visits a stage twice is left out,
// since it arrives no sooner than it would without its loop.
pub fn Model.arrivals(self, from: Int, time: T, stage: Int, visited: [Int] = []) -> List<T> {
  if from == stage { return [time] }
  path = visited + [from]
  var found = List<T>()
  for link in @links {
    if link.from == from and not path.has(link.to) and time.advance(link.step) is some(arrival) {
      found.append(@arrivals(link.to, arrival, stage, path))
    }
  }

  found
}

pub fn Model.all_arrivals(self, stage: Int) -> List<T> {
  @held.flat_map(items => @arrivals(items.stage, items.time, stage))
}

pub fn Model.is_complete(self, stage: Int, time: T) -> Bool {
  not @all_arrivals(stage).any(arrival => arrival.is_at_or_before(time))
}

pub fn Model.frontier(self, stage: Int) -> Set<T> {
  all = @all_arrivals(stage)
  Set.of(all.filter(time => all.all(other => other == time or not other.is_at_or_before(time))))
}

pub fn Model.blockers(self, stage: Int, time: T) -> List<Items<T>> {
  @held.filter(items => {
    @arrivals(items.stage, items.time, stage).any(arrival => arrival.is_at_or_before(time))
  })
}

// A reminder is due when it's the only work that could arrive at its stage at or before its time.
pub fn Model.has_due_reminder(self, stage: Int, time: T) -> Bool {
  @blockers(stage, time) == [Items { stage, time, count: 1, kind: :reminder }]
}

pub fn Model.requests(self) -> List<Request<T>> {
  @held
      .filter(items => items.kind == :reminder)
      .map(items => Request { stage: items.stage, time: items.time, kind: :reminder })
    + @watches
}

pub fn Model.is_due(self, request: Request<T>) -> Bool {
  match request.kind {
    :reminder => @has_due_reminder(request.stage, request.time)
    :watch => @is_complete(request.stage, request.time)
  }
}

pub fn Model.collect(edit self) -> List<Request<T>> {
  due = @requests().filter(request => @is_due(request) and not @handed_over.has(request))
  @handed_over.extend(due.filter(request => request.kind == :reminder))
  @watches.retain(watch => not due.has(watch))
  due
}

// Makes a batch's changes, or says which count they'd put out of range. That's all there is to
// taking the first batch.
pub fn Model.change_counts(edit self, batch: [Items<T>]) -> Refusal? {
  all = @held + batch
  for position, change in batch {
    total = total_at(all, change)
    if change.count < 0 and total < 0 { return Refusal { position, reason: :negative_count } }
    if change.count > 0 and total > Int.max_value() {
      return Refusal { position, reason: :count_too_large }
    }
  }

  @held.clear()
  for items in all {
    merged = Items { ..items, count: Int(total_at(all, items)) }
    if merged.count > 0 { @held.push_unique(merged) }
  }

  requests = @requests()
  @handed_over.retain(request => requests.has(request))
  none
}

// Takes a later batch, or says why it's refused.
pub fn Model.apply(edit self, batch: [Items<T>]) -> Refusal? {
  for position, Items { stage, time, count, .. } in batch {
    if count > 0 and (@is_complete(stage, time) or @has_due_reminder(stage, time)) {
      return Refusal { position, reason: :already_complete }
    }
  }

  @change_counts(batch)
}

// Gives a new stage its links, unless that would reopen a complete time at one of the old stages,
// or make a due reminder wait again. Says whether it did.
pub fn Model.add_stage(edit self, added: Int, links: [Link<T>]) -> Bool {
  larger = Model { ..self, links: @links + links }
  for stage in 0..added {
    if larger.all_arrivals(stage).any(time => @is_complete(stage, time)) { return false }
  }

  if @requests().any(request => @is_due(request) and not larger.is_due(request)) { return false }
  self = larger
  true
}

fn total_at<T: Timestamp>(all: [Items<T>], place: Items<T>) -> i128 {
  var added: i128 = 0, removed: i128 = 0
  for items in all {
    if items.stage == place.stage and items.time == place.time and items.kind == place.kind {
      if items.count > 0 { added += items.count } else { removed -= items.count }
    }
  }

  // There's one reminder at most, and asking counts before finishing.
  if place.kind == :reminder { added = min(added, 1) }
  added - removed
}
