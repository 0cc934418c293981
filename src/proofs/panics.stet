// Why the tracker doesn't panic on a graph that meets the assumptions.
//
// A claim that a call doesn't panic can't have a condition, so the tracker's claims let off two
// functions whose panics depend on the spec's assumptions. The functions here call those two, and
// state the assumptions as what they require. Nothing has to call them.

part of tracker

pub fn next_never_panics<T: Timestamp>(edit agenda: Agenda<T>) {
  proved require is_partial_order<T>()
  claim never panics except ["deep recursion"]

  _ = agenda.next()
}

pub fn arrival_never_panics<T: Timestamp>(graph: Graph<T>, stage: Size, index: Size, time: T) {
  require stage < graph.outgoing.size and index < graph.outgoing[stage].size
  proved require never_turns_back(graph)
  claim never panics

  connection = graph.outgoing[stage][index]
  prove if time.advance(connection.step) is some(arrival) {
    leads(graph, Place { stage, time }, Place { stage: connection.to, time: arrival })
  }

  _ = connection.arrival(time)
}
