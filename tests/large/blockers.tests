// Asks for blockers in large circuits whose gates all share a net. There's time to search the net a
// few dozen times, but not once for each gate.

import progress { Graph, Stage, Tracker, Work, created }
import random
import ../support/graphs { Link, graph_of, link }

// Each gate leads through its own buffer to the output, and they all drive a bus and listen to it.
fn gates_on_a_bus(count: Size) -> (Graph<Int>, List<Stage>, Stage) {
  var graph = Graph<Int>.new()
  out = graph.add_stage("output")
  bus = graph.add_stage("bus")
  gates = List.filled_by(count, _ => graph.add_stage("gate"))
  for gate in gates {
    buffer = graph.add_stage("buffer")
    graph.connect(gate, buffer, 2)
    graph.connect(buffer, out, 1)
    graph.connect(gate, bus, 1)
    graph.connect(bus, gate, 1)
  }

  (graph, gates, out)
}

test "blame doesn't go through a bus once for each of its gates" {
  (graph, gates, out) = gates_on_a_bus(40_000)
  time_count = each(1, 2)
  items = gates.map(stage => Work { stage, time: stage.index % time_count, count: 1 })
  tracker = Tracker.start(graph, items.map(item => created(item.stage, item.time)))

  expect tracker.blockers(out, 3) == items.filter(item => item.time == 0)
  expect tracker.blockers(out, 2).is_empty()
}

const gate_count = 10_000
const deadline = 4 * gate_count
const output = 0

type Net = bus | two_buses | clock_tree | long_wire

type Circuit { size: Size = 1, wires: List<Link<Int>> = [] }

fn Circuit.add(edit self) -> Int {
  @size += 1
  @size - 1
}

fn Circuit.add_after(edit self, source: Int, delay: Int) -> Int {
  stage = @add()
  @wires.push(link(source, stage, delay))
  stage
}

// Returns the net's stages, starting with those that the gates drive.
fn Circuit.add_net(edit self, net: Net) -> List<Int> {
  var stages: List<Int> = [@add()]
  match net {
    :bus => {}
    :two_buses => stages.push(@add())
    :clock_tree => for i in 1..gate_count { stages.push(@add_after(stages[(i - 1) / 2], 1)) }
    :long_wire => for i in 1..gate_count { stages.push(@add_after(stages[i - 1], 1)) }
  }

  stages
}

// The least delay from each stage to the output, found by working backward.
fn Circuit.delays_to_output(self) -> Map<Int, Int> {
  inputs = @wires.group_by(wire => wire.to)
  var delays = Map<Int, Int>(), queue = Heap<(Int, Int)>()
  queue.push((0, output), (a, b) => a < b)
  while queue.pop((a, b) => a < b) is some((delay, stage)) {
    if delays.has(stage) { continue }
    delays[stage] = delay
    for Link { from, step, .. } in inputs.get(stage) else [] {
      queue.push((delay + step, from), (a, b) => a < b)
    }
  }

  delays
}

test "no kind of shared net makes blame search it for each item" {
  set_time_limit(60s)
  net = each(Net.all)
  driver_count = each(0, 2)

  // The net leads to the output too, soon enough for just the earliest items.
  var circuit = Circuit {}, rng = random.new(1), items = List<(Int, Int)>()
  shared = circuit.add_net(net)
  length = if net == :long_wire { gate_count } else { 0 }
  slow = circuit.add_after(shared[shared.size - 1], deadline - gate_count / 4 - length)
  circuit.wires.push(link(slow, output, 1))

  // A gate reaches the net through its drivers. Each of them has its own way to the output, which
  // is just in time for the gate's first item. Some gates have a much later item too.
  for index in 0..gate_count {
    time = rng.below(gate_count)
    var chain: List<Int> = [circuit.add()]
    for at in 0..driver_count { chain.push(circuit.add_after(chain[at], 1)) }
    for at, stage in chain {
      buffer = circuit.add_after(stage, deadline - time - at - 1)
      circuit.wires.push(link(buffer, output, 1))
    }

    circuit.wires.push(
      link(chain[driver_count], shared[if net == :two_buses { index % 2 } else { 0 }], 1)
    )
    for source in if shared.size <= 2 { shared[..] } else { shared[index..=index] } {
      circuit.wires.push(link(source, chain[0], gate_count))
    }

    items.push((chain[0], time))
    if rng.below(4) == 0 { items.push((chain[0], time + gate_count)) }
  }

  (graph, stages) = graph_of(circuit.size, circuit.wires)
  tracker = Tracker.start(graph, items.map(((gate, time)) => created(stages[gate], time)))

  delays = circuit.delays_to_output()
  in_time = items.filter(((gate, time)) => time + delays[gate] <= deadline)
  expect 0 < in_time.size < items.size
  expect tracker.blockers(stages[output], deadline).sorted_by(work => work.stage.index)
    == in_time.map(((gate, time)) => Work { stage: stages[gate], time, count: 1 })
}
