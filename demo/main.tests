import system { FakeLog, FakeStdout }

test "the demo replaces two of the three butters, and goes back to where it began" {
  var stdout = FakeStdout.new()
  code = with Console = edit stdout, Log = FakeLog.new() { main() }
  printed = stdout.out.utf8_lossy()
  expect code == 0
  expect printed.ends_with("""
    Replace the last one: 3 found, 2 replaced
        Melt the (butter) in a pan.
        Whisk the eggs, but not too hard.
        Tip: brown peanut (butter) tastes of nuts.
        Serve on peanut (butter)ed toast.
    Cancel, and go back to block 1, offset 0

    """)
}
