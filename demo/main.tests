import system { FakeLog, FakeStdout }

test "the demo prints its invoices" {
  var stdout = FakeStdout.new()
  code = with Console = edit stdout, Log = FakeLog.new() { main() }
  expect code == 0
  expect stdout.out.utf8_lossy().lines() == [
    "Invoice 1 bills Acme 1200 cents for Widget 1",
    "  Widget 1: 1000 USD cents, on Invoice 1",
    "Invoice 2 bills Acme 11400 cents for Anvil and Rope",
    "  Anvil: 9000 USD cents, on Invoice 2",
    "  Rope: 500 USD cents, on Invoice 2",
    "Invoice 3 bills Acme 1001 cents for Widget 2",
    "  Widget 2: 1000 USD cents, on Invoice 3",
    "Refused: invoice has no trait named overdue",
    "Invoice 4 bills Customer 1 1000 cents for Widget 3",
    "  Widget 3: 1000 USD cents, on Invoice 4",
    "Invoice 5 bills Acme 11400 cents for Anvil and Rope",
    "  Anvil: 9000 EUR cents, on Invoice 5",
    "  Rope: 500 EUR cents, on Invoice 5",
    "14 records in all",
  ]
}
