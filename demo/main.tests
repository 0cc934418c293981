import system { FakeLog, FakeStdout }

test "epoch 2 finishes its own work early, but isn't closed before epoch 1" {
  var stdout = FakeStdout.new()
  expect (with Console = edit stdout, Log = FakeLog.new() { main() }) == 0
  expect stdout.out.utf8_lossy() == """
    tick 0
      epoch 0 waits for 2 at body, in round 1
    tick 1
      epoch 0 waits for the reminder at sum
      epoch 0 waits for 1 at body, in round 2
    tick 2
      epoch 0 waits for the reminder at sum
      epoch 0 waits for 1 at body, in round 3
    tick 3
      reminder: sum sends 4 steps for epoch 0
      watch: epoch 0 is complete at output
      epoch 1 waits for the reminder at sum
      epoch 1 waits for 1 at body, in round 3
    tick 4
      epoch 1 waits for the reminder at sum
      epoch 1 waits for 1 at body, in round 4
    tick 5
      epoch 1 waits for the reminder at sum
      epoch 1 waits for 1 at body, in round 5
    tick 6
      reminder: sum sends 7 steps for epoch 1
      watch: epoch 1 is complete at output
      reminder: sum sends 1 step for epoch 2
      watch: epoch 2 is complete at output

    """
}
