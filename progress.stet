// Counts outstanding work in a graph of stages and loops, and works out which times each stage has
// finished with. Times need only be partially ordered.

pub module

import ./src/graph
import ./src/timestamp

pub trait Timestamp = timestamp.Timestamp
pub type Delay = timestamp.Delay

pub type Graph<T: Timestamp> = graph.Graph<T>
pub type Stage = graph.Stage
