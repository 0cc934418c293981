// Shapes and orders for thousands of times, most of which can't be compared with each other. The
// tests that use them are sized so that the limit on each run leaves room for quadratic time, but
// not for cubic.

import progress { Change, Stage, Timestamp, Tracker, consumed, created }
import random
import ./pairs { Pair, early, pair }

pub type Shape = row | rows | chain | two_chains | scattered

// About n times, each of which is before every late time.
pub fn Shape.times(self, n: Size) -> List<Pair> {
  var rng = random.new(1)
  match self {
    :row => early(n)
    :rows => List.filled_by(n, i => pair(i, n - i % (n / 4) * 2 - 2))
    :chain => List.filled_by(n, i => pair(i / 2, i - i / 2))
    :two_chains => List.filled_by(n, i => if i % 2 == 0 { pair(0, i + 1) } else { pair(i, 0) })
    :scattered => List.filled_by(n, i => pair(i, max(n - i - rng.below(8), 0)))
  }
}

// These can't be compared with each other, or with any of the rest.
pub fn aside(n: Size) -> List<Pair> { List.filled_by(n, i => pair(-1 - i, 10 * n + i)) }

pub type Order = forward | backward | shuffled | inside_out

pub fn Order.of<Item: Copy + Owned>(self, items: [Item]) -> List<Item> {
  var rng = random.new(2)
  match self {
    :forward => copy items
    :backward => items.reversed()
    :shuffled => rng.sample(items, items.size)
    :inside_out => List
      .filled_by(items.size, at => at)
      .sorted_by(at => (2 * at - items.size).abs())
      .map(at => items[at])
  }
}

pub fn has_earliest(tracker: Tracker<Pair>, stage: Stage, times: [Pair]) -> Bool {
  earliest =
    times.filter(time => not times.any(other => other.is_at_or_before(time) and other != time))
  Set.of(tracker.frontier(stage)) == Set.of(earliest)
}

pub fn replacing(stage: Stage, gone: [Pair], new: [Pair]) -> List<Change<Pair>> {
  gone.map(time => consumed(stage, time)) + new.map(time => created(stage, time))
}

pub fn by_x(times: [Pair]) -> List<Pair> { times.sorted_by(time => time.x) }
