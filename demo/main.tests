import system { FakeLog, FakeStdout }

test "the demo prints the same snapshot whatever its identifiers and times" {
  var stdout = FakeStdout.new()
  code = with Console = edit stdout, Log = FakeLog.new() { main() }
  expect code == 0
  expect stdout.out.utf8_lossy() == """
    Event \{ what: "order placed", task: <id 1>, parent: none, at: <time 1> }
    Event \{ what: "order shipped", task: <id 1>, parent: none, at: <time 3> }
    Event \{ what: "payment started", task: <id 2>, parent: some(<id 1>), at: <time 1> }
    Event \{ what: "card charged", task: <id 2>, parent: some(<id 1>), at: <time 2> }
    Another run matches: true
    A run with a wrong parent matches: false
    The table restores the history: true

    """
}
