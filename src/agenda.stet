// Changes that are waiting to be passed on, in the order that propagation needs.

import ./time_map { TimeMap }
import ./timestamp { Timestamp, is_partial_order }

pub data Update<T: Timestamp> { stage: Size, time: T, delta: Int }

// The net change for each stage at one time.
type Deltas { gains: Map<Size, Int> = Map(), losses: Map<Size, Int> = Map() }
  claim every stage, delta in @gains { delta > 0 and not @losses.has(stage) }
  claim every _, delta in @losses { delta < 0 }

pub type Agenda<T: Timestamp> { by_time: TimeMap<T, Deltas> }

pub fn Agenda.new() -> Agenda<T> {
  claim every stage: Size {
    every time: T { result.pending(stage, time) == 0 }
  }

  Agenda { by_time: TimeMap.new() }
}

// Changes for the same stage and time are added up. That's what stops the echo of work that has
// gone from chasing its own removal around a loop forever.
pub fn Agenda.add(edit self, stage: Size, time: T, delta: Int) {
  claim never panics except [add_reasons]
  claim terminates
  claim every s: Size {
    every t: T {
      @pending(s, t) == (old self).pending(s, t) + if s == stage and t == time { delta } else { 0 }
    }
  }

  if edit @by_time.get(time) is some(deltas) {
    deltas.add(stage, delta)
    return
  }

  var deltas = Deltas {}
  deltas.add(stage, delta)
  @by_time.insert(time, deltas)
}

// Removes an update that has no other at an earlier time. At each time the losses come first, so
// a gain that one of them cancels never comes out.
pub fn Agenda.next(edit self) -> Update<T>? {
  claim never panics except [Agenda.next, "deep recursion"]
  claim terminates
  claim if result is some(update) {
    update.delta != 0 and update.delta == (old self).pending(update.stage, update.time)
  }

  claim every s: Size {
    every t: T {
      (result is not none or @pending(s, t) == 0)
        and @pending(s, t)
          == (old self).pending(s, t) - if result is some(update) { update.at(s, t) } else { 0 }
    }
  }

  claim if result is some(update) and is_partial_order<T>() { (old self).is_next(update) }

  while @by_time.first() is some(time) {
    decreases @by_time.size()
    invariant every s: Size {
      every t: T { @pending(s, t) == (old self).pending(s, t) }
    }

    edit deltas = @by_time.get(time) else panic("an earliest key is a key")
    if deltas.pop() is some((stage, delta)) { return Update { stage, time, delta } }
    @by_time.remove(time)
  }

  none
}

// A stage has a reason for each connection to it, and each time in the frontier at its other end.
// No real graph comes near the limit, but the types allow it. It has a function of its own so that
// claims can let off this one panic.
pub fn add_reasons(count: Int, delta: Int) -> Int {
  count.checked_add(delta) else panic("a stage has 2^63 reasons to expect one time")
}

fn Deltas.add(edit self, stage: Size, delta: Int) {
  claim every s: Size {
    @net(s) == (old self).net(s) + if s == stage { delta } else { 0 }
  }

  net = add_reasons((@gains.swap_remove(stage) else 0) + (@losses.swap_remove(stage) else 0), delta)
  if net > 0 { @gains[stage] = net } else if net < 0 { @losses[stage] = net }
}

fn Deltas.pop(edit self) -> (Size, Int)? {
  claim if result is some((stage, delta)) {
    delta != 0 and @net(stage) == 0 and every s: Size {
      @net(s) == (old self).net(s) - if s == stage { delta } else { 0 }
    }
  } else {
    every s: Size { @net(s) == 0 and (old self).net(s) == 0 }
  }

  claim if result is some((_, delta)) and delta > 0 {
    every s: Size { (old self).net(s) >= 0 }
  }

  pop_entry(edit @losses) else pop_entry(edit @gains)
}

fn pop_entry(edit deltas: Map<Size, Int>) -> (Size, Int)? {
  if deltas.is_empty() { return none }
  entry = (deltas.key_at(0), deltas.value_at(0))
  _ = deltas.swap_remove(entry.0)
  entry
}

// The net change that's waiting for a stage and time.
pub spec fn Agenda.pending(self, stage: Size, time: T) -> Int {
  if @by_time.get(time) is some(deltas) { deltas.net(stage) } else { 0 }
}

// Whether nothing is waiting at an earlier time, nor any loss at this time if the update is a gain.
pub spec fn Agenda.is_next(self, update: Update<T>) -> Bool {
  every s: Size {
    every t: T {
      if @pending(s, t) != 0 and t.is_at_or_before(update.time) {
        t == update.time and (update.delta < 0 or @pending(s, t) > 0)
      }
    }
  }
}

// Whether all that's waiting is for stages that exist.
pub spec fn Agenda.is_within(self, stage_count: Int) -> Bool {
  every s: Size {
    every t: T { s < stage_count or @pending(s, t) == 0 }
  }
}

// What the update adds to the count for a stage and time.
pub spec fn Update.at(self, stage: Size, time: T) -> Int {
  if @stage == stage and @time == time { @delta } else { 0 }
}

spec fn Deltas.net(self, stage: Size) -> Int {
  (@gains.get(stage) else 0) + (@losses.get(stage) else 0)
}
