// How a random run draws each kind of time.

import progress { Timestamp }
import random { Rng }
import ./pairs { Move, Pair, pair }

pub trait Drawn: Timestamp {
  // Times come from a small range, so that they often meet.
  draw(edit rng: Rng) -> Self

  // Returns this time, or one that's a little later.
  nudged(self, edit rng: Rng) -> Self

  // Steps that make every time later, and steps that may not.
  advancing_steps() -> List<Self.Step>
  other_steps() -> List<Self.Step>
}

pub Pair is Drawn {
  fn draw(edit rng: Rng) -> Pair { pair(rng.below(5), rng.below(5)) }
  fn nudged(self, edit rng: Rng) -> Pair { pair(@x + rng.below(3) / 2, @y + rng.below(3) / 2) }
  fn advancing_steps() -> List<Move> { [:add(0, 1), :add(1, 0), :add(1, 2)] }
  fn other_steps() -> List<Move> {
    [:add(0, 0), :add(0, 0), :add(0, 1), :add(2, 0), :raise_y(3), :only_x_below(3), :level]
  }
}
