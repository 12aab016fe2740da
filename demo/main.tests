import system { FakeLog, FakeStdout }

test "only the added print is new" {
  var stdout = FakeStdout.new()
  code = with Console = edit stdout, Log = FakeLog.new() { main() }
  expect code == 0
  expect stdout.out.utf8_lossy().lines() == [
    "renamed     cart.py to orders.py",
    "new         orders.py:6 no-print",
    "persisting  orders.py:4 no-print: the same line, 2 lower",
    "persisting  orders.py:5 no-todo: an edited line in the same surroundings, 80% alike",
    "persisting  orders.py:10 no-todo: the same line, 2 lower",
    "fixed       cart.py:7 no-print",
    "The next baseline has 3 warnings.",
  ]
}
