// Wraps a time, to catch the tracker taking any but the expected times across a connection.

import progress { Timestamp }

pub data Traced<T: Timestamp> { time: T }

pub data TracedStep<T: Timestamp> { step: T.Step, expected: List<T> }

pub Traced<T: Timestamp> is Timestamp {
  Step = TracedStep<T>
  fn is_at_or_before(self, other: Traced<T>) -> Bool { @time.is_at_or_before(other.time) }
  fn advance(self, traced: TracedStep<T>) -> Traced<T>? {
    if not traced.expected.has(@time) { panic("an unexpected time crossed a connection") }
    Traced { time: try @time.advance(traced.step) }
  }
}
