// The spec, as plainly as it can be written. It keeps a list of the items, and searches every path
// from them to answer each question. It calls none of the package's code.

import ./pairs { Move, Pair }

pub data Link { from: Int, to: Int, step: Move }
pub data Item { stage: Int, time: Pair }

// An item is listed as many times as it's counted.
pub data Model { links: List<Link>, items: List<Item> }

// The times at which an item could arrive at a stage. A path that visits a stage twice is left out,
// since it arrives no sooner than it would without its loop.
pub fn Model.arrivals(self, item: Item, stage: Int, visited: [Int] = []) -> List<Pair> {
  if item.stage == stage { return [item.time] }
  path = visited + [item.stage]
  var found = List<Pair>()
  for link in @links {
    if link.from == item.stage
        and not path.has(link.to)
        and item.time.advance(link.step) is some(time) {
      found.append(@arrivals(Item { stage: link.to, time }, stage, path))
    }
  }

  found
}

pub fn Model.all_arrivals(self, stage: Int) -> List<Pair> {
  @items.flat_map(item => @arrivals(item, stage))
}

pub fn Model.is_complete(self, stage: Int, time: Pair) -> Bool {
  not @all_arrivals(stage).any(arrival => arrival.is_at_or_before(time))
}

pub fn Model.frontier(self, stage: Int) -> Set<Pair> {
  all = @all_arrivals(stage)
  Set.of(all.filter(time => all.all(other => other == time or not other.is_at_or_before(time))))
}

pub fn Model.blockers(self, stage: Int, time: Pair) -> List<Item> {
  @items.filter(item => @arrivals(item, stage).any(arrival => arrival.is_at_or_before(time)))
}

// Returns false if the batch is refused.
pub fn Model.apply(edit self, created: [Item], consumed: [Item]) -> Bool {
  if created.any(item => @is_complete(item.stage, item.time)) { return false }
  var items = @items + created
  for item in consumed {
    at = items.find(item) else return false
    _ = items.remove(at)
  }

  @items = items
  true
}
