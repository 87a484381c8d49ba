import system { FakeLog, FakeStdout }

test "the demo tells one group in each part of town" {
  var stdout = FakeStdout.new()
  code = with Console = edit stdout, Log = FakeLog.new() { main() }
  expect code == 0
  expect stdout.out.utf8_lossy().lines() == [
    "Of the 15 groups, tell these:",
    "  Parents' association   +4.85",
    "  Senior center          +3.23",
    "  Food bank              +2.26",
    "On average, the news reaches 10.34 groups (10.29 to 10.38).",
    "Telling the three with the most links reaches 5.37 groups (5.33 to 5.42).",
  ]
}
