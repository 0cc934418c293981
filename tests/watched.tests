// Wraps a time, to see which times the tracker takes across each connection.

import progress { Timestamp }

pub data Watched<T: Timestamp> { time: T }

pub data WatchedStep<T: Timestamp> { step: T.Step, expected: List<T> }

pub Watched<T: Timestamp> is Timestamp {
  Step = WatchedStep<T>
  fn is_at_or_before(self, other: Watched<T>) -> Bool { @time.is_at_or_before(other.time) }
  fn advance(self, watched: WatchedStep<T>) -> Watched<T>? {
    if not watched.expected.has(@time) { panic("an unexpected time crossed a connection") }
    Watched { time: try @time.advance(watched.step) }
  }
}
