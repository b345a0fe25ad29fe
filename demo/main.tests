import system { FakeLog, FakeStdout }

test "the demo shows each kind of answer" {
  var stdout = FakeStdout.new()
  code = with Console = edit stdout, Log = FakeLog.new() { main() }
  expect code == 0

  printed = stdout.out.utf8_lossy()
  expect printed.contains("###..#..#           could be 177 forward or 6 backward\n")
  expect printed.contains("###..#..#.#.        at 6, going backward\n")
  expect printed.contains("###..#.##.#....#.#  a misread\n")
  expect printed.contains("at 1234, 4321, facing east\n")
}
