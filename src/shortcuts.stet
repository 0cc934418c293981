// Keeps a new stage from taking back what the old stages have been told.

import ./admission { admits, is_closed }
import ./frontiers { Frontiers }
import ./graph { Connection, NewConnection, Stage, are_within }
import ./held { Held }
import ./paths { Place }
import ./timestamp { Timestamp }

// The new connection at `position` could bring work to an old stage at a time that's complete
// there, or whose reminder is due.
pub data Shortcut { position: Size, stage: Stage }

Shortcut is Shown {
  fn text(self) -> Text {
    "connection {@position} could bring work to stage {@stage.index} "
      + "at a time that's complete, or whose reminder is due"
  }
}

// `times` is the frontier that the new stage would have.
pub fn check<T: Timestamp>(
  held: Held<T>,
  frontiers: Frontiers<T>,
  connections: [NewConnection<T>],
  times: [T],
) fails Shortcut {
  proved require held.has_stages(frontiers.stage_count())
  proved require are_within(connections, frontiers.stage_count())
  claim never panics except [Connection.arrival]
  claim terminates
  claim fails == any connection in connections { is_shortcut(held, frontiers, connection, times) }
  claim if fails Shortcut { position, stage } {
    connections.find_where(connection => is_shortcut(held, frontiers, connection, times))
        == position
      and connections[position] is :to(target, _)
      and target == stage
  }

  for position, connection in connections {
    invariant every earlier in connections[..position] {
      not is_shortcut(held, frontiers, earlier, times)
    }

    :to(stage, step) = connection else continue
    arrivals = Connection<T> { to: stage.index, step }.arrivals(times)
    for time in arrivals {
      if is_closed(held, frontiers, stage.index, time) { fail Shortcut { position, stage } }
    }
  }
}

// Whether the connection takes one of `times` to an old stage where no new work may be.
pub spec fn is_shortcut<T: Timestamp>(
  held: Held<T>,
  frontiers: Frontiers<T>,
  connection: NewConnection<T>,
  times: [T],
) -> Bool {
  connection is :to(stage, step) and any first in times {
    first.advance(step) is some(time)
      and not admits(held, frontiers, Place { stage: stage.index, time })
  }
}
