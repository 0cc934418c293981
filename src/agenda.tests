fn drained(updates: [(Size, Int, Int)]) -> List<(Size, Int, Int)> {
  var agenda = Agenda<Int>.new(), found = List<(Size, Int, Int)>()
  for (stage, time, delta) in updates { agenda.add(stage, time, delta) }
  while agenda.next() is some(update) { found.push((update.stage, update.time, update.delta)) }
  found
}

test "updates come out by time, and losses before gains" {
  expect drained([(0, 7, 1), (2, 3, 1), (1, 3, -1), (3, 5, -2)])
    == [(1, 3, -1), (2, 3, 1), (3, 5, -2), (0, 7, 1)]
}

test "updates for the same stage and time are added up" {
  expect drained([(0, 1, 1), (0, 1, -3)]) == [(0, 1, -2)]
  expect drained([(0, 1, -1), (0, 2, 1), (0, 1, 1)]) == [(0, 2, 1)]
}
