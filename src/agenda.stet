// Changes to counts that are waiting to be made, in the order that propagation needs.

import ./time_map { TimeMap }
import ./timestamp { Timestamp }

pub data Update<T: Timestamp> { stage: Size, time: T, delta: Int }

// The net change for each stage at one time. A stage is in at most one of the two maps.
type Deltas { gains: Map<Size, Int> = Map(), losses: Map<Size, Int> = Map() }

pub type Agenda<T: Timestamp> { by_time: TimeMap<T, Deltas> }

pub fn Agenda.new() -> Agenda<T> { Agenda { by_time: TimeMap.new() } }

// Changes for the same stage and time are added up. That's what stops the echo of work that has
// gone from chasing its own removal around a loop forever.
pub fn Agenda.add(edit self, stage: Size, time: T, delta: Int) {
  if edit @by_time.get(time) is some(deltas) {
    deltas.add(stage, delta)
    return
  }

  var deltas = Deltas {}
  deltas.add(stage, delta)
  @by_time.insert(time, deltas)
}

// Removes an update that has no other at an earlier time. At each time the gains come first, so a
// count that ends up positive doesn't touch 0 on the way.
pub fn Agenda.next(edit self) -> Update<T>? {
  while @by_time.first() is some(time) {
    edit deltas = @by_time.get(time) else panic("an earliest key is a key")
    if deltas.pop() is some((stage, delta)) { return Update { stage, time, delta } }
    @by_time.remove(time)
  }

  none
}

fn Deltas.add(edit self, stage: Size, delta: Int) {
  net = (@gains.swap_remove(stage) else 0) + (@losses.swap_remove(stage) else 0) + delta
  if net > 0 { @gains[stage] = net } else if net < 0 { @losses[stage] = net }
}

fn Deltas.pop(edit self) -> (Size, Int)? { pop_entry(edit @gains) else pop_entry(edit @losses) }

fn pop_entry(edit deltas: Map<Size, Int>) -> (Size, Int)? {
  if deltas.is_empty() { return none }
  entry = (deltas.key_at(0), deltas.value_at(0))
  _ = deltas.swap_remove(entry.0)
  entry
}
