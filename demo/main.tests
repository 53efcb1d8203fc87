import system { FakeLog, FakeStdout }

test "the demo draws its shapes, and finishes the listing that it paused" {
  var stdout = FakeStdout.new()
  code = with Console = edit stdout, Log = FakeLog.new() { main() }
  printed = stdout.out.utf8_lossy()
  expect code == 0
  expect printed.contains("■ ■ ■\n■ · ■\n■ ■ ■\n1 orientation, 8 symmetries, 1 hole\n")
  expect printed.contains("modules:\n\nB B D D\nB · · D\nA · · C\nA A C C\n\nThe first piece")
  expect printed.ends_with("After a pause, there are 165 more.\n")
}
