// A time for a loop within a loop, written as a user of the package would write it.

import progress { Timestamp }

// The outer round outranks the inner one, so (1, 9) is before (2, 0). Epochs overlap, so a late
// round of one can't be compared with an early round of the next.
pub data Nested { epoch: Int, outer: Int, inner: Int }

pub type Turn = stay | next_inner | next_outer | next_epoch | skip_to_inner(Int) | outer_below(Int)

pub Nested is Timestamp {
  Step = Turn

  fn is_at_or_before(self, other: Nested) -> Bool {
    @epoch <= other.epoch and (@outer, @inner) <= (other.outer, other.inner)
  }

  fn advance(self, step: Turn) -> Nested? {
    match step {
      :stay => self
      :next_inner => nested(@epoch, @outer, @inner + 1)
      :next_outer => nested(@epoch, @outer + 1, 0)  // The inner counter starts again.
      :next_epoch => nested(@epoch + 1, @outer, @inner)
      :skip_to_inner(least) => nested(@epoch, @outer, max(@inner, least))
      :outer_below(limit) => if @outer < limit { self } else { none }
    }
  }
}

pub fn nested(epoch: Int, outer: Int, inner: Int) -> Nested { Nested { epoch, outer, inner } }
