// How a random run draws each kind of time.

import progress { Delay, Timestamp }
import random { Rng }
import ./nested { Nested, Turn, nested }
import ./pairs { Move, Pair, pair }

pub trait Drawn: Timestamp {
  // Times come from a small range, so that they often meet.
  draw(edit rng: Rng) -> Self

  // Returns this time, or one that's a little later.
  nudged(self, edit rng: Rng) -> Self

  // Steps that make every time later, and steps that may not.
  advancing_steps() -> List<Self.Step>
  other_steps() -> List<Self.Step>
}

pub Pair is Drawn {
  fn draw(edit rng: Rng) -> Pair { pair(rng.below(5), rng.below(5)) }
  fn nudged(self, edit rng: Rng) -> Pair { pair(@x + rng.below(3) / 2, @y + rng.below(3) / 2) }
  fn advancing_steps() -> List<Move> { [:add(0, 1), :add(1, 0), :add(1, 2)] }
  fn other_steps() -> List<Move> {
    [:add(0, 0), :add(0, 0), :add(0, 1), :add(2, 0), :raise_y(3), :only_x_below(3), :level]
  }
}

// Some are so late that a delay would take them past the largest Int.
pub Int is Drawn {
  fn draw(edit rng: Rng) -> Int {
    match rng.below(8) {
      0 => Int.min_value() + rng.below(3)
      1 | 2 => Int.max_value() - rng.below(6)
      else => rng.below(12) - 4
    }
  }

  fn nudged(self, edit rng: Rng) -> Int { @saturating_add(rng.below(3) / 2) }
  fn advancing_steps() -> List<Delay> { [1, 2, 5] }
  fn other_steps() -> List<Delay> { [0, 0, 0, 1, 3, Int.max_value()] }
}

pub Nested is Drawn {
  fn draw(edit rng: Rng) -> Nested { nested(rng.below(3), rng.below(3), rng.below(4)) }

  fn nudged(self, edit rng: Rng) -> Nested {
    match rng.below(6) {
      0 => nested(@epoch + 1, @outer, @inner)
      1 => nested(@epoch, @outer + 1, rng.below(2))
      2 => nested(@epoch, @outer, @inner + 1)
      else => self
    }
  }

  fn advancing_steps() -> List<Turn> { [:next_inner, :next_outer, :next_epoch] }
  fn other_steps() -> List<Turn> {
    [:stay, :stay, :next_inner, :next_outer, :next_epoch, :skip_to_inner(2), :outer_below(2)]
  }
}
