import system { FakeStdout }

// These lines were printed by the package as it was then.
test "an old program gets just the answers that it used to" {
  var stdout = FakeStdout.new()
  code = with Console = edit stdout { main() }
  expect code == 0
  expect stdout.out.utf8_lossy().lines() == [
    "100000 and 100000 samples, 0.95, seed 0",
    "225 adds 9.795, on 3486 samples",
    "289 adds 7.842, on 2704 samples",
    "17.637 (17.201958230 to 18.079738450)",
    "7 adds 1.812, on 603 samples",
    "1.812 (1.670742088 to 1.961953649)",
    "6.258 (5.994940136 to 6.529442551)",
    "100000 and 777 samples, 0.8, seed -5",
    "225 adds 12.355212355212355, on 3357 samples",
    "289 adds 9.652509652509652, on 2693 samples",
    "22.00772200772201 (18.466486727 to 26.047883956)",
    "7 adds 0.3861003861003861, on 635 samples",
    "0.3861003861003861 (0.040676978 to 1.499032534)",
    "7.722007722007722 (5.624504238 to 10.394649313)",
  ]
}
