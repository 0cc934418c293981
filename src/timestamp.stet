// What the package needs to know about its user's times.

pub trait Timestamp: Key + Copy + Owned {
  // What a connection does to the times that cross it, such as adding a delay.
  type Step: Copy + Owned

  // This has to be a partial order, so two times may each be neither before nor after the other.
  is_at_or_before(self, other: Self) -> Bool uses nothing

  // Returns the time at which work comes out of a connection, or none if it can't get through.
  // - The result is never before self.
  // - If some time gets through, so does each earlier one, and it doesn't come out later.
  advance(self, step: Self.Step) -> Self? uses nothing
}

pub type Delay = Int where it >= 0

// Plain numbers, as ticks of a clock. Nothing arrives after the largest Int.
pub Int is Timestamp {
  Step = Delay
  fn is_at_or_before(self, other: Int) -> Bool { self <= other }
  fn advance(self, step: Delay) -> Int? { @checked_add(step) }
}

// What the package assumes of `is_at_or_before`.
pub spec fn is_partial_order<T: Timestamp>() -> Bool {
  every a: T {
    a.is_at_or_before(a) and every b: T {
      if a.is_at_or_before(b) {
        (a == b or not b.is_at_or_before(a)) and every c: T {
          if b.is_at_or_before(c) { a.is_at_or_before(c) }
        }
      }
    }
  }
}
