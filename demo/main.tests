import system { FakeLog, FakeStdout }

test "the demo fills in the town, and catches the misprint" {
  var stdout = FakeStdout.new()
  code = with Console = edit stdout, Log = FakeLog.new() { main() }
  expect code == 0
  expect stdout.out.utf8_lossy().lines() == [
    "Town   1150 to 1249 (such as 1150)",
    "North  700 (known)",
    "Harbor 450 (known)",
    "Hills  250 (known)",
    "South  450 to 549 (such as 450)",
    "Delta  441 to 548 (such as 449)",
    "Dunes  1 to 9 (such as 1)",
    "Delta is at most 548, because Town is at most 1249, North is at least 700 and Dunes is at least 1.",
    "With 600 for Delta: Town is at most 1249, but its parts come to at least 1300, because North is at least 700 and Delta is at least 600.",
  ]
}
