import system { FakeLog, FakeStdout }

test "the demo tells one group in each part of town, then those it missed, and plans for a goal" {
  var stdout = FakeStdout.new()
  code = with Console = edit stdout, Log = FakeLog.new() { main() }
  expect code == 0
  expect stdout.out.utf8_lossy().lines() == [
    "Of the 16 groups, tell these:",
    "  Primary school         +796",
    "  Senior center          +378",
    "  Food bank              +238",
    "On average, the news reaches 1412 people (1408 to 1416).",
    "Telling the three with the most links reaches 856 people (851 to 862).",
    "In the second round, tell these:",
    "  Farmers' market        +122",
    "  Tenants' union         +41",
    "The first round reaches 1412 people (1408 to 1416) by itself.",
    "The second adds 163 people (160 to 166).",
    "Together they reach 1575 people (1572 to 1577).",
    "Telling the parents and the scouts instead adds 42 people (41 to 44).",
    "For a goal of 1600 people in at most 4 visits, tell these:",
    "  Primary school         +796",
    "  Senior center          +378",
    "  Food bank              +238",
    "  Farmers' market        +122",
    "That reaches 1534 people (1531 to 1537), and falls short.",
    "For a goal of 1600 people in at most 10 visits, tell these:",
    "  Primary school         +796",
    "  Senior center          +378",
    "  Food bank              +238",
    "  Farmers' market        +122",
    "  Tenants' union         +41",
    "  Parents' association   +31",
    "That reaches 1606 people (1604 to 1608), and meets the goal.",
  ]
}
