import system { FakeLog, FakeStdout }

test "the tour gives the same numbers every time" {
  var stdout = FakeStdout.new()
  code = with Console = edit stdout, Log = FakeLog.new() { main() }
  expect code == 0
  expect stdout.out.utf8_lossy().trim() == """
    A normal sample starts as 0.…
    To 2 places it's 0.69, which took 0.10110000…
    As a float it's 0.6906416352942183
    To 40 places it's 0.6906416352942182978961951174559352233492
    17 of 100000 rods are too long, at 28 random bits each
    36041 of 100000 rods over 101 mm are over 101.01, at 19 random bits each
    No sample yet: the random bits have run out
    With one more byte, it's between 1000 and 2001/2
    """
}
