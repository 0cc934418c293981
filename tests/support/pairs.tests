// A partially ordered time for tests, written as a user of the package would write it.

import progress { Timestamp }

// One pair is before another if it's no greater in either part.
pub data Pair { x: Int, y: Int }

// Besides delays, there are steps that merge times and steps that drop them.
pub type Move = add(Int, Int) | raise_y(Int) | only_x_below(Int) | level

pub Pair is Timestamp {
  Step = Move
  fn is_at_or_before(self, other: Pair) -> Bool { @x <= other.x and @y <= other.y }
  fn advance(self, step: Move) -> Pair? {
    match step {
      :add(x, y) => pair(@x + x, @y + y)
      :raise_y(least) => pair(@x, max(@y, least))
      :only_x_below(limit) => if @x < limit { self } else { none }
      :level => pair(max(@x, @y), max(@x, @y))
    }
  }
}

pub fn pair(x: Int, y: Int) -> Pair { Pair { x, y } }

// None of these n times can be compared with another.
pub fn early(n: Size) -> List<Pair> { List.filled_by(n, x => pair(x, n - x)) }

// These can't be compared with each other either, and each is after every early time.
pub fn late(n: Size) -> List<Pair> { List.filled_by(n, x => pair(x + n, 2 * n - x)) }
