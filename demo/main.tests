import system { FakeLog, FakeStdout }

test "the light follows the sun, and then leans away from the wall" {
  var stdout = FakeStdout.new()
  code = with Console = edit stdout, Log = FakeLog.new() { main() }
  printed = stdout.out.utf8_lossy()
  expect code == 0
  expect printed.contains("Morning. It leans toward bearing 100, elevation 53.")
  expect printed.contains("Seven hours later. It leans toward bearing 222, elevation 64.")
  expect printed.contains("With a wall to the west. It leans toward bearing 201, elevation 71.")
}
