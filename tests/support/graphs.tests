// Builds the graphs that tests share, and tries new stages on them.

import progress { Graph, NewConnection, Shortcut, Stage, StalledLoop, Timestamp, Tracker, created }

// A connection between two stages, which are given by their numbers.
pub data Link<T: Timestamp> { from: Int, to: Int, step: T.Step }

pub fn link<T: Timestamp>(from: Int, to: Int, step: T.Step) -> Link<T> { Link { from, to, step } }

// Each stage is named by its number.
pub fn graph_of<T: Timestamp>(stage_count: Size, links: [Link<T>]) -> (Graph<T>, List<Stage>) {
  var graph = Graph<T>.new()
  stages = List.filled_by(stage_count, index => graph.add_stage("{index}"))
  for Link { from, to, step } in links { graph.connect(stages[from], stages[to], step) }
  (graph, stages)
}

pub fn a_to_b(delay: Int) -> (Graph<Int>, Stage, Stage) {
  (graph, stages) = graph_of(2, [link<Int>(0, 1, delay)])
  (graph, stages[0], stages[1])
}

// Tracks one stage with no connections, and an item at each of these times.
pub fn lone_stage<T: Timestamp>(times: [T]) -> (Tracker<T>, Stage) {
  (graph, stages) = graph_of<T>(1, [])
  (Tracker.start(graph, times.map(time => created(stages[0], time))), stages[0])
}

// The connections for the stage that would come after `stages`. Each link has it at one end or
// both.
pub fn connections_of<T: Timestamp>(stages: [Stage], links: [Link<T>]) -> List<NewConnection<T>> {
  links.map(Link { from, to, step } => match (from == stages.size, to == stages.size) {
    (true, true) => :to_itself(step)
    (true, false) => :to(stages[to], step)
    (false, _) => :from(stages[from], step)
  })
}

// The numbers of the stages on the loop that stops this stage from being added, if there is one.
pub fn stalled_stages<T: Timestamp>(
  take tracker: Tracker<T>,
  connections: [NewConnection<T>],
) -> List<Int> {
  var tried = take tracker
  _ = tried.add_stage("", connections) catch e {
    return match e {
      StalledLoop(stalled) => stalled.stages.map(stage => stage.index)
      Shortcut(_) => []
    }
  }

  []
}
