test "stages are numbered in the order that they were added, and keep their names" {
  var graph = Graph<Int>.new()
  input = graph.add_stage("input")
  output = graph.add_stage("output")
  expect graph.stages() == [input, output] and input.index == 0 and output.index == 1
  expect graph.name_of(input) == "input" and graph.name_of(output) == "output"
}

test "a connection delays work, and drops it if no Int is late enough" {
  connection = Connection<Int> { to: 0, step: 5 }
  expect connection.arrival(-2) == 3
  expect connection.arrival(Int.max_value() - 5) == Int.max_value()
  expect connection.arrival(Int.max_value() - 4) is none
}
