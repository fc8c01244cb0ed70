import system { FakeLog, FakeStdout }

test "the demo prints its invoices" {
  var stdout = FakeStdout.new()
  code = with Console = edit stdout, Log = FakeLog.new() { main() }
  expect code == 0
  expect stdout.out.utf8_lossy().lines() == [
    "Invoice 1 bills Acme 1200 cents for Widget 1",
    "Invoice 2 bills Acme 11400 cents for Anvil and Rope",
    "Invoice 3 bills Acme 1001 cents for Widget 2",
    "Refused: invoice has no trait named overdue",
    "Invoice 4 bills Customer 1 1000 cents for Widget 3",
    "11 records in all",
  ]
}
